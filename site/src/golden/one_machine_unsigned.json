{"limits":{"allowance":90,"wait":60,"warmest":5.0},"prep":{"day":20878,"stocks":[{"last_load":[20881,20881,20882,20882,20882,20882],"left":6,"van":[{"count":6,"use_by":20882}]},{"last_load":[20882,20882],"left":2,"van":[{"count":2,"use_by":20881},{"count":4,"use_by":20883}]},{"last_load":[null,null,null,null,null,null],"left":0,"van":[{"count":6,"use_by":20882}]},{"last_load":[20877,20880,20880,20882,20882],"left":5,"van":[{"count":2,"use_by":20879},{"count":4,"use_by":20883}]},{"last_load":[20881,20883,20883],"left":3,"van":[{"count":1,"use_by":20882},{"count":3,"use_by":20884}]},{"last_load":[20881,20881,20881,20882,20882,20882],"left":6,"van":[{"count":3,"use_by":20883}]},{"last_load":[20879,20880,20880],"left":3,"van":[{"count":4,"use_by":20882}]},{"last_load":[20882,20882,20883,20883,null,null],"left":4,"van":[{"count":4,"use_by":20885}]},{"last_load":[20881,20881,20883,null,null,null],"left":3,"van":[{"count":3,"use_by":20884}]},{"last_load":[20880,20884,20884,20886,20886],"left":5,"van":[{"count":4,"use_by":20888}]},{"last_load":[20879],"left":1,"van":[{"count":3,"use_by":20881},{"count":3,"use_by":20882}]},{"last_load":[20885,20885,20885],"left":3,"van":[{"count":2,"use_by":20883},{"count":2,"use_by":20887}]}],"counted":[],"is_van_checked":false,"laid_out":[]},"visit":{"day":20878,"return_day":20881,"plan":[{"found":[20879,20879,20881,20881],"return_day":20881,"packs":[{"use_by":20881,"from":2},{"use_by":20881,"from":3},{"use_by":20882},{"use_by":20882},{"use_by":20882},{"use_by":20882}]},{"found":[20882,20882],"return_day":20881,"packs":[{"use_by":20881},{"use_by":20881},{"use_by":20882,"from":0},{"use_by":20882,"from":1},{"use_by":20883},{"use_by":20883}]},{"found":[],"return_day":20881,"packs":[{"use_by":20882},{"use_by":20882},{"use_by":20882},{"use_by":20882},{"use_by":20882},{"use_by":20882}]},{"found":[20877,20880,20880,20882,20882],"return_day":20881,"packs":[{"use_by":20882,"from":3},{"use_by":20882,"from":4},{"use_by":20883},{"use_by":20883},{"use_by":20883},{"use_by":20883}]},{"found":[20881,20883,20883],"return_day":20881,"packs":[{"use_by":20881,"from":0},{"use_by":20882},{"use_by":20883,"from":1},{"use_by":20883,"from":2},{"use_by":20884},{"use_by":20884}]},{"found":[20881,20881,20881,20882,20882,20882],"return_day":20881,"packs":[{"use_by":20881,"from":0},{"use_by":20881,"from":1},{"use_by":20881,"from":2},{"use_by":20882,"from":3},{"use_by":20882,"from":4},{"use_by":20882,"from":5}]},{"found":[20879,20880,20880],"return_day":20881,"packs":[{"use_by":20882},{"use_by":20882},{"use_by":20882},{"use_by":20882}]},{"found":[20882,20882,20883,20883],"return_day":20881,"packs":[{"use_by":20882,"from":0},{"use_by":20882,"from":1},{"use_by":20883,"from":2},{"use_by":20883,"from":3},{"use_by":20885},{"use_by":20885}]},{"found":[20881,20881,20883],"return_day":20881,"packs":[{"use_by":20881,"from":0},{"use_by":20881,"from":1},{"use_by":20883,"from":2},{"use_by":20884},{"use_by":20884},{"use_by":20884}]},{"found":[20880,20884,20884,20886,20886],"return_day":20881,"packs":[{"use_by":20884,"from":1},{"use_by":20884,"from":2},{"use_by":20886,"from":3},{"use_by":20886,"from":4},{"use_by":20888},{"use_by":20888}]},{"found":[20879],"return_day":20881,"packs":[{"use_by":20881},{"use_by":20881},{"use_by":20881},{"use_by":20882},{"use_by":20882},{"use_by":20882}]},{"found":[20885,20885,20885],"return_day":20881,"packs":[{"use_by":20883},{"use_by":20883},{"use_by":20885,"from":0},{"use_by":20885,"from":1},{"use_by":20885,"from":2},{"use_by":20887}]}],"door":{"limits":{"allowance":90,"wait":60,"warmest":5.0},"clock":"2027-03-01T09:00:14.000252Z","elapsed":4000,"is_open":false,"total_open":3000,"allowance_used":3000,"wait_left":0,"needs_check":false,"log":[{"at":1000,"what":"opened"},{"at":4000,"what":{"shut":0}}]},"done":2,"done_at_opening":0,"showing":2,"ending":{"abandoned":"Too warm"}},"history":[{"day":20878,"return_day":20881,"plan":[{"found":[20879,20879,20881,20881],"return_day":20881,"packs":[{"use_by":20881,"from":2},{"use_by":20881,"from":3},{"use_by":20882},{"use_by":20882},{"use_by":20882},{"use_by":20882}]},{"found":[20882,20882],"return_day":20881,"packs":[{"use_by":20881},{"use_by":20881},{"use_by":20882,"from":0},{"use_by":20882,"from":1},{"use_by":20883},{"use_by":20883}]},{"found":[],"return_day":20881,"packs":[{"use_by":20882},{"use_by":20882},{"use_by":20882},{"use_by":20882},{"use_by":20882},{"use_by":20882}]},{"found":[20877,20880,20880,20882,20882],"return_day":20881,"packs":[{"use_by":20882,"from":3},{"use_by":20882,"from":4},{"use_by":20883},{"use_by":20883},{"use_by":20883},{"use_by":20883}]},{"found":[20881,20883,20883],"return_day":20881,"packs":[{"use_by":20881,"from":0},{"use_by":20882},{"use_by":20883,"from":1},{"use_by":20883,"from":2},{"use_by":20884},{"use_by":20884}]},{"found":[20881,20881,20881,20882,20882,20882],"return_day":20881,"packs":[{"use_by":20881,"from":0},{"use_by":20881,"from":1},{"use_by":20881,"from":2},{"use_by":20882,"from":3},{"use_by":20882,"from":4},{"use_by":20882,"from":5}]},{"found":[20879,20880,20880],"return_day":20881,"packs":[{"use_by":20882},{"use_by":20882},{"use_by":20882},{"use_by":20882}]},{"found":[20882,20882,20883,20883],"return_day":20881,"packs":[{"use_by":20882,"from":0},{"use_by":20882,"from":1},{"use_by":20883,"from":2},{"use_by":20883,"from":3},{"use_by":20885},{"use_by":20885}]},{"found":[20881,20881,20883],"return_day":20881,"packs":[{"use_by":20881,"from":0},{"use_by":20881,"from":1},{"use_by":20883,"from":2},{"use_by":20884},{"use_by":20884},{"use_by":20884}]},{"found":[20880,20884,20884,20886,20886],"return_day":20881,"packs":[{"use_by":20884,"from":1},{"use_by":20884,"from":2},{"use_by":20886,"from":3},{"use_by":20886,"from":4},{"use_by":20888},{"use_by":20888}]},{"found":[20879],"return_day":20881,"packs":[{"use_by":20881},{"use_by":20881},{"use_by":20881},{"use_by":20882},{"use_by":20882},{"use_by":20882}]},{"found":[20885,20885,20885],"return_day":20881,"packs":[{"use_by":20883},{"use_by":20883},{"use_by":20885,"from":0},{"use_by":20885,"from":1},{"use_by":20885,"from":2},{"use_by":20887}]}],"door":{"limits":{"allowance":90,"wait":60,"warmest":5.0},"clock":"2027-03-01T09:00:14.000252Z","elapsed":4000,"is_open":false,"total_open":3000,"allowance_used":3000,"wait_left":0,"needs_check":false,"log":[{"at":1000,"what":"opened"},{"at":4000,"what":{"shut":0}}]},"done":2,"done_at_opening":0,"showing":2,"ending":{"abandoned":"Too warm"}}],"has_lost_limits":false}
