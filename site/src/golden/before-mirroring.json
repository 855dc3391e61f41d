{"current":{"creature":142736106},"games":[[{"frame":1},{"lane":{"side":5,"original":[false,true,false,true,false,false,false,true,true,true,true,true,false,false,true,true,true,true,true,false,false,false,true,true,true,false,false,false,false,false,true,false,false,false,false,false,false,false,false,false,false,false,false,false,false,false,false,false,false],"standing":[false,true,false,true,false,false,false,false,false,false,false,false,false,false,true,true,true,true,true,false,false,false,true,true,true,false,false,false,false,false,true,false,false,false,false,false,false,false,false,false,false,false,false,false,false,false,false,false,false],"rack":1,"rolls":[{"line":{"direction":"row","offset":1},"rack":1,"squares":[7,8,9,10,11],"count":5,"is_free":false}]},"balls_left":25,"resets_left":3,"marks":["blank","pin","blank","pin","blank","blank","blank","pin","pin","pin","pin","pin","blank","blank","pin","pin","pin","pin","pin","blank","blank","blank","pin","pin","pin","blank","blank","blank","blank","blank","pin","blank","blank","blank","blank","blank","blank","blank","blank","blank","blank","blank","blank","blank","blank","blank","blank","blank","blank"],"hinted":[],"near_misses":0,"outcome":"strike"}],[{"creature":142736106},{"lane":{"side":7,"original":[true,false,false,false,false,false,true,false,true,true,true,true,true,false,false,true,false,true,false,true,false,false,true,true,true,true,true,false,true,false,true,true,true,false,true,false,true,true,true,true,true,false,false,true,false,false,false,true,false],"standing":[true,false,false,false,false,false,true,false,true,true,true,true,true,false,false,true,false,true,false,true,false,false,true,true,true,true,true,false,true,false,true,true,true,false,true,false,true,true,true,true,true,false,false,true,false,false,false,true,false],"rack":1,"rolls":[]},"balls_left":32,"resets_left":2,"marks":["pin","blank","blank","blank","blank","blank","blank","blank","blank","blank","blank","blank","blank","blank","blank","blank","blank","blank","blank","blank","blank","blank","blank","blank","blank","blank","blank","blank","blank","blank","blank","blank","blank","blank","blank","blank","blank","blank","blank","blank","blank","blank","blank","blank","blank","blank","blank","blank","blank"],"hinted":[],"near_misses":0}]],"first_outcomes":[],"first_points":[],"creature_points":[40]}