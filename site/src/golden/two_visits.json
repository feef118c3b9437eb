{"stet_version":2,"limits":{"allowance":90,"wait":60,"warmest":5.0},"route":{"machines":[[0,{"name":"Sample machine","standing":{"due":20881}}],[1,{"name":"Town hall","standing":{"due":20880}}]],"chosen":1,"set_aside":[[0,{"spirals":[{"last_load":[20881,20881,20882,20882,20882,20882],"left":6,"level":6},{"last_load":[20881,20881,20882,20882,20883,20883],"left":6,"level":6},{"last_load":[20882,20882,20882,20882,20882,20882],"left":6,"level":6},{"last_load":[20882,20882,20883,20883,20883,20883],"left":6,"level":6},{"last_load":[20881,20882,20883,20883,20884,20884],"left":6,"level":6},{"last_load":[20881,20881,20881,20882,20882,20882],"left":6,"level":6},{"last_load":[20882,20882,20882,20882],"left":4,"level":6},{"last_load":[20882,20882,20883,20883,20885,20885],"left":6,"level":6},{"last_load":[20881,20881,20883,20884,20884,20884],"left":6,"level":6},{"last_load":[20884,20884,20886,20886,20888,20888],"left":6,"level":6},{"last_load":[20881,20881,20881,20882,20882,20882],"left":6,"level":6},{"last_load":[20883,20883,20885,20885,20885,20887],"left":6,"level":6}]}]],"next_id":2},"prep":{"stet_version":2,"day":20878,"stocks":[{"last_load":[20882,20882],"left":2,"van":[],"level":6},{"last_load":[20883,20883],"left":2,"van":[],"level":6},{"last_load":[],"left":0,"van":[],"level":6},{"last_load":[],"left":0,"van":[{"count":2,"use_by":20879}],"level":6},{"last_load":[20884],"left":1,"van":[],"level":6},{"last_load":[20883,20883,20883],"left":3,"van":[],"level":6},{"last_load":[],"left":0,"van":[],"level":6},{"last_load":[20885,20885],"left":2,"van":[],"level":6},{"last_load":[],"left":0,"van":[],"level":6},{"last_load":[20888,20888],"left":2,"van":[],"level":6},{"last_load":[],"left":0,"van":[],"level":6},{"last_load":[20887],"left":1,"van":[],"level":6}],"counted":[],"is_van_checked":false,"laid_out":[],"is_van_sample":false},"history":[{"machine":1,"name":"Town hall","visit":{"day":20878,"return_day":20880,"plan":[{"found":[],"return_day":20880,"packs":[{"use_by":20882},{"use_by":20882}],"level":6},{"found":[],"return_day":20880,"packs":[{"use_by":20883},{"use_by":20883}],"level":6},{"found":[],"return_day":20880,"packs":[],"level":6},{"found":[],"return_day":20880,"packs":[],"level":6},{"found":[],"return_day":20880,"packs":[{"use_by":20884}],"level":6},{"found":[],"return_day":20880,"packs":[{"use_by":20883},{"use_by":20883},{"use_by":20883}],"level":6},{"found":[],"return_day":20880,"packs":[],"level":6},{"found":[],"return_day":20880,"packs":[{"use_by":20885},{"use_by":20885}],"level":6},{"found":[],"return_day":20880,"packs":[],"level":6},{"found":[],"return_day":20880,"packs":[{"use_by":20888},{"use_by":20888}],"level":6},{"found":[],"return_day":20880,"packs":[],"level":6},{"found":[],"return_day":20880,"packs":[{"use_by":20887}],"level":6}],"door":{"limits":{"allowance":90,"wait":60,"warmest":5.0},"clock":"2027-03-01T09:00:53.000252Z","elapsed":9000,"is_open":false,"total_open":8000,"allowance_used":8000,"wait_left":0,"needs_check":false,"reading":4.0,"log":[{"at":1000,"what":"opened"},{"at":9000,"what":{"shut":0}},{"at":9000,"what":{"reading":4.0}}]},"done":7,"done_at_opening":0,"showing":7,"ending":{"signed":"Ada"}}},{"machine":0,"name":"Sample machine","visit":{"day":20878,"return_day":20881,"plan":[{"found":[20879,20879,20881,20881],"return_day":20881,"packs":[{"use_by":20881,"from":2},{"use_by":20881,"from":3},{"use_by":20882},{"use_by":20882},{"use_by":20882},{"use_by":20882}],"level":6},{"found":[20882,20882],"return_day":20881,"packs":[{"use_by":20881},{"use_by":20881},{"use_by":20882,"from":0},{"use_by":20882,"from":1},{"use_by":20883},{"use_by":20883}],"level":6},{"found":[],"return_day":20881,"packs":[{"use_by":20882},{"use_by":20882},{"use_by":20882},{"use_by":20882},{"use_by":20882},{"use_by":20882}],"level":6},{"found":[20877,20880,20880,20882,20882],"return_day":20881,"packs":[{"use_by":20882,"from":3},{"use_by":20882,"from":4},{"use_by":20883},{"use_by":20883},{"use_by":20883},{"use_by":20883}],"level":6},{"found":[20881,20883,20883],"return_day":20881,"packs":[{"use_by":20881,"from":0},{"use_by":20882},{"use_by":20883,"from":1},{"use_by":20883,"from":2},{"use_by":20884},{"use_by":20884}],"level":6},{"found":[20881,20881,20881,20882,20882,20882],"return_day":20881,"packs":[{"use_by":20881,"from":0},{"use_by":20881,"from":1},{"use_by":20881,"from":2},{"use_by":20882,"from":3},{"use_by":20882,"from":4},{"use_by":20882,"from":5}],"level":6},{"found":[20879,20880,20880],"return_day":20881,"packs":[{"use_by":20882},{"use_by":20882},{"use_by":20882},{"use_by":20882}],"level":6},{"found":[20882,20882,20883,20883],"return_day":20881,"packs":[{"use_by":20882,"from":0},{"use_by":20882,"from":1},{"use_by":20883,"from":2},{"use_by":20883,"from":3},{"use_by":20885},{"use_by":20885}],"level":6},{"found":[20881,20881,20883],"return_day":20881,"packs":[{"use_by":20881,"from":0},{"use_by":20881,"from":1},{"use_by":20883,"from":2},{"use_by":20884},{"use_by":20884},{"use_by":20884}],"level":6},{"found":[20880,20884,20884,20886,20886],"return_day":20881,"packs":[{"use_by":20884,"from":1},{"use_by":20884,"from":2},{"use_by":20886,"from":3},{"use_by":20886,"from":4},{"use_by":20888},{"use_by":20888}],"level":6},{"found":[20879],"return_day":20881,"packs":[{"use_by":20881},{"use_by":20881},{"use_by":20881},{"use_by":20882},{"use_by":20882},{"use_by":20882}],"level":6},{"found":[20885,20885,20885],"return_day":20881,"packs":[{"use_by":20883},{"use_by":20883},{"use_by":20885,"from":0},{"use_by":20885,"from":1},{"use_by":20885,"from":2},{"use_by":20887}],"level":6}],"door":{"limits":{"allowance":90,"wait":60,"warmest":5.0},"clock":"2027-03-01T09:00:31.000252Z","elapsed":21000,"is_open":false,"total_open":20000,"allowance_used":20000,"wait_left":0,"needs_check":false,"reading":4.0,"log":[{"at":1000,"what":"opened"},{"at":21000,"what":{"shut":0}},{"at":21000,"what":{"reading":4.0}}]},"done":19,"done_at_opening":0,"showing":19,"ending":{"signed":"Ada"}}}],"has_lost_limits":false}
