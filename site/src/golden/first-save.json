{"current":{"frame":1},"games":[[{"frame":1},{"lane":{"side":5,"original":[false,true,false,true,false,false,false,true,true,true,true,true,false,false,true,true,true,true,true,false,false,false,true,true,true,false,false,false,false,false,true,false,false,false,false,false,false,false,false,false,false,false,false,false,false,false,false,false,false],"standing":[false,true,false,true,false,false,false,true,false,true,true,true,false,false,true,true,false,true,true,false,false,false,true,true,false,false,false,false,false,false,true,false,false,false,false,false,false,false,false,false,false,false,false,false,false,false,false,false,false],"rack":2,"rolls":[{"line":{"direction":"row","offset":0},"rack":1,"squares":[0,1,2,3,4],"count":2,"is_free":false},{"line":{"direction":"rising","offset":1},"rack":1,"squares":[7],"count":1,"is_free":true},{"line":{"direction":"row","offset":1},"rack":1,"squares":[8,9,10,11],"count":4,"is_free":false},{"line":{"direction":"column","offset":2},"rack":1,"squares":[16,23,30],"count":3,"is_free":false},{"line":{"direction":"falling","offset":0},"rack":2,"squares":[0,8,16,24,32],"count":3,"is_free":false}]},"balls_left":22,"resets_left":2,"marks":["pin","blank","blank","pin","blank","blank","blank","pin","blank","blank","blank","blank","blank","blank","blank","blank","blank","blank","blank","blank","blank","blank","blank","blank","blank","blank","blank","blank","blank","blank","blank","blank","blank","blank","blank","blank","blank","blank","blank","blank","blank","blank","blank","blank","blank","blank","blank","blank","blank"],"hinted":[7],"near_misses":1}]]}
