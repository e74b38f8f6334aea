{"current":{"stop":"green"},
"bookmarks":[{"choice":{"stop":"green"},
"pieces":[{"tile":11,"turns":1},{"tile":1,"turns":1},{"tile":5,"turns":2},{"tile":3,"turns":2},{"tile":4,"turns":0},{"tile":2,"turns":0},{"tile":6,"turns":0},{"tile":7,"turns":0},{"tile":8,"turns":0},{"tile":9,"turns":0},{"tile":10,"turns":0},{"tile":0,"turns":0}],
"moves":7,"hints":5,"is_won":false,
"guide":[{"tile":11,"turns":1},{"tile":1,"turns":1},{"tile":5,"turns":1},{"tile":3,"turns":2},{"tile":7,"turns":3},{"tile":9,"turns":3},{"tile":2,"turns":0},{"tile":6,"turns":0},{"tile":8,"turns":1},{"tile":10,"turns":0},{"tile":0,"turns":2},{"tile":4,"turns":1}],
"hinted":[0,1,2,3]}],
"scores":[],"sightings":[]}
