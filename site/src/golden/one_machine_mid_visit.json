{"limits":{"allowance":90,"wait":60,"warmest":5.0},"prep":{"day":20878,"stocks":[{"last_load":[20878,20878,20879,20879,20881,20881],"left":4,"van":[{"count":6,"use_by":20882}]},{"last_load":[20879,20879,20882,20882,20882,20882],"left":2,"van":[{"count":2,"use_by":20881},{"count":4,"use_by":20883}]},{"last_load":[20878,20878,20878,20880,20880,20880],"left":0,"van":[{"count":6,"use_by":20882}]},{"last_load":[20877,20877,20880,20880,20882,20882],"left":5,"van":[{"count":2,"use_by":20879},{"count":4,"use_by":20883}]},{"last_load":[20880,20880,20881,20881,20883,20883],"left":3,"van":[{"count":1,"use_by":20882},{"count":3,"use_by":20884}]},{"last_load":[20881,20881,20881,20882,20882,20882],"left":6,"van":[{"count":3,"use_by":20883}]},{"last_load":[20878,20879,20879,20880,20880],"left":3,"van":[{"count":4,"use_by":20882}]},{"last_load":[20880,20880,20882,20882,20883,20883],"left":4,"van":[{"count":4,"use_by":20885}]},{"last_load":[20879,20881,20881,20883],"left":3,"van":[{"count":3,"use_by":20884}]},{"last_load":[20880,20880,20884,20884,20886,20886],"left":5,"van":[{"count":4,"use_by":20888}]},{"last_load":[20878,20878,20879,20879,20879,20879],"left":1,"van":[{"count":3,"use_by":20881},{"count":3,"use_by":20882}]},{"last_load":[20881,20881,20885,20885,20885,20885],"left":3,"van":[{"count":2,"use_by":20883},{"count":2,"use_by":20887}]}],"counted":["a","b","c","d"],"return_day":20881,"is_van_checked":true,"laid_out":["a","b","c","d"]},"visit":{"day":20878,"return_day":20881,"plan":[{"found":[20879,20879,20881,20881],"return_day":20881,"packs":[{"use_by":20881,"from":2},{"use_by":20881,"from":3},{"use_by":20882},{"use_by":20882},{"use_by":20882},{"use_by":20882}]},{"found":[20882,20882],"return_day":20881,"packs":[{"use_by":20881},{"use_by":20881},{"use_by":20882,"from":0},{"use_by":20882,"from":1},{"use_by":20883},{"use_by":20883}]},{"found":[],"return_day":20881,"packs":[{"use_by":20882},{"use_by":20882},{"use_by":20882},{"use_by":20882},{"use_by":20882},{"use_by":20882}]},{"found":[20877,20880,20880,20882,20882],"return_day":20881,"packs":[{"use_by":20882,"from":3},{"use_by":20882,"from":4},{"use_by":20883},{"use_by":20883},{"use_by":20883},{"use_by":20883}]},{"found":[20881,20883,20883],"return_day":20881,"packs":[{"use_by":20881,"from":0},{"use_by":20882},{"use_by":20883,"from":1},{"use_by":20883,"from":2},{"use_by":20884},{"use_by":20884}]},{"found":[20881,20881,20881,20882,20882,20882],"return_day":20881,"packs":[{"use_by":20881,"from":0},{"use_by":20881,"from":1},{"use_by":20881,"from":2},{"use_by":20882,"from":3},{"use_by":20882,"from":4},{"use_by":20882,"from":5}]},{"found":[20879,20880,20880],"return_day":20881,"packs":[{"use_by":20882},{"use_by":20882},{"use_by":20882},{"use_by":20882}]},{"found":[20882,20882,20883,20883],"return_day":20881,"packs":[{"use_by":20882,"from":0},{"use_by":20882,"from":1},{"use_by":20883,"from":2},{"use_by":20883,"from":3},{"use_by":20885},{"use_by":20885}]},{"found":[20881,20881,20883],"return_day":20881,"packs":[{"use_by":20881,"from":0},{"use_by":20881,"from":1},{"use_by":20883,"from":2},{"use_by":20884},{"use_by":20884},{"use_by":20884}]},{"found":[20880,20884,20884,20886,20886],"return_day":20881,"packs":[{"use_by":20884,"from":1},{"use_by":20884,"from":2},{"use_by":20886,"from":3},{"use_by":20886,"from":4},{"use_by":20888},{"use_by":20888}]},{"found":[20879],"return_day":20881,"packs":[{"use_by":20881},{"use_by":20881},{"use_by":20881},{"use_by":20882},{"use_by":20882},{"use_by":20882}]},{"found":[20885,20885,20885],"return_day":20881,"packs":[{"use_by":20883},{"use_by":20883},{"use_by":20885,"from":0},{"use_by":20885,"from":1},{"use_by":20885,"from":2},{"use_by":20887}]}],"door":{"limits":{"allowance":90,"wait":60,"warmest":5.0},"clock":"2027-03-01T09:00:13.000252Z","elapsed":3000,"is_open":true,"total_open":2000,"allowance_used":2000,"wait_left":0,"needs_check":false,"log":[{"at":1000,"what":"opened"}]},"done":2,"done_at_opening":0,"showing":2},"history":[],"has_lost_limits":false}
