{"current":{"fresh":["sneeze",330359800]},
"bookmarks":[
{"choice":{"stop":"gate"},"pieces":[{"tile":0,"turns":0},{"tile":1,"turns":3}],"moves":1,"hints":0,"is_won":true},
{"choice":{"stop":"market"},"pieces":[{"tile":8,"turns":1},{"tile":1,"turns":0},{"tile":2,"turns":0},{"tile":3,"turns":0},{"tile":4,"turns":0},{"tile":5,"turns":0},{"tile":6,"turns":0},{"tile":7,"turns":0},{"tile":0,"turns":0}],"moves":2,"hints":0,"is_won":false},
{"choice":{"fresh":["sneeze",330359800]},"pieces":[{"tile":4,"turns":3},{"tile":1,"turns":0},{"tile":2,"turns":0},{"tile":3,"turns":0},{"tile":0,"turns":0},{"tile":5,"turns":0}],"moves":2,"hints":1,"is_won":false}],
"scores":[{"level":"gate","moves":1,"hints":0}],
"sightings":[{"head":"owl","body":"pig"}]}
