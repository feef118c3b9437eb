{"limits":{"allowance":90,"wait":60,"warmest":5.0},"prep":{"day":100,"stocks":[{"last_load":[100,100,101,101,103,103],"left":4,"van":[{"count":6,"use_by":104}]},{"last_load":[101,101,104,104,104,104],"left":2,"van":[{"count":2,"use_by":103},{"count":4,"use_by":105}]},{"last_load":[100,100,100,102,102,102],"left":0,"van":[{"count":6,"use_by":104}]},{"last_load":[99,99,102,102,104,104],"left":5,"van":[{"count":2,"use_by":101},{"count":4,"use_by":105}]},{"last_load":[102,102,103,103,105,105],"left":3,"van":[{"count":1,"use_by":104},{"count":3,"use_by":106}]},{"last_load":[103,103,103,104,104,104],"left":6,"van":[{"count":3,"use_by":105}]},{"last_load":[100,101,101,102,102],"left":3,"van":[{"count":4,"use_by":104}]},{"last_load":[102,102,104,104,105,105],"left":4,"van":[{"count":4,"use_by":107}]},{"last_load":[101,103,103,105],"left":3,"van":[{"count":3,"use_by":106}]},{"last_load":[102,102,106,106,108,108],"left":5,"van":[{"count":4,"use_by":110}]},{"last_load":[100,100,101,101,101,101],"left":1,"van":[{"count":3,"use_by":103},{"count":3,"use_by":104}]},{"last_load":[103,103,107,107,107,107],"left":3,"van":[{"count":2,"use_by":105},{"count":2,"use_by":109}]}],"counted":["a","b","c","d"],"return_day":103,"is_van_checked":true,"laid_out":["a","b","c","d"]},"visit":{"day":100,"return_day":103,"plan":[{"found":[101,101,103,103],"return_day":103,"packs":[{"use_by":103,"from":2},{"use_by":103,"from":3},{"use_by":104},{"use_by":104},{"use_by":104},{"use_by":104}]},{"found":[104,104],"return_day":103,"packs":[{"use_by":103},{"use_by":103},{"use_by":104,"from":0},{"use_by":104,"from":1},{"use_by":105},{"use_by":105}]},{"found":[],"return_day":103,"packs":[{"use_by":104},{"use_by":104},{"use_by":104},{"use_by":104},{"use_by":104},{"use_by":104}]},{"found":[99,102,102,104,104],"return_day":103,"packs":[{"use_by":104,"from":3},{"use_by":104,"from":4},{"use_by":105},{"use_by":105},{"use_by":105},{"use_by":105}]},{"found":[103,105,105],"return_day":103,"packs":[{"use_by":103,"from":0},{"use_by":104},{"use_by":105,"from":1},{"use_by":105,"from":2},{"use_by":106},{"use_by":106}]},{"found":[103,103,103,104,104,104],"return_day":103,"packs":[{"use_by":103,"from":0},{"use_by":103,"from":1},{"use_by":103,"from":2},{"use_by":104,"from":3},{"use_by":104,"from":4},{"use_by":104,"from":5}]},{"found":[101,102,102],"return_day":103,"packs":[{"use_by":104},{"use_by":104},{"use_by":104},{"use_by":104}]},{"found":[104,104,105,105],"return_day":103,"packs":[{"use_by":104,"from":0},{"use_by":104,"from":1},{"use_by":105,"from":2},{"use_by":105,"from":3},{"use_by":107},{"use_by":107}]},{"found":[103,103,105],"return_day":103,"packs":[{"use_by":103,"from":0},{"use_by":103,"from":1},{"use_by":105,"from":2},{"use_by":106},{"use_by":106},{"use_by":106}]},{"found":[102,106,106,108,108],"return_day":103,"packs":[{"use_by":106,"from":1},{"use_by":106,"from":2},{"use_by":108,"from":3},{"use_by":108,"from":4},{"use_by":110},{"use_by":110}]},{"found":[101],"return_day":103,"packs":[{"use_by":103},{"use_by":103},{"use_by":103},{"use_by":104},{"use_by":104},{"use_by":104}]},{"found":[107,107,107],"return_day":103,"packs":[{"use_by":105},{"use_by":105},{"use_by":107,"from":0},{"use_by":107,"from":1},{"use_by":107,"from":2},{"use_by":109}]}],"door":{"limits":{"allowance":90,"wait":60,"warmest":5.0},"clock":"1970-01-01T00:00:03.000Z","elapsed":3000,"is_open":true,"total_open":3000,"allowance_used":3000,"wait_left":0,"needs_check":false,"log":[{"at":0,"what":"opened"}]},"done":3,"showing":3},"history":[]}
