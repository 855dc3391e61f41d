{"current":{"creature":707888721},"games":[[{"frame":1},{"lane":{"side":5,"original":[false,true,false,true,false,false,false,true,true,true,true,true,false,false,true,true,true,true,true,false,false,false,true,true,true,false,false,false,false,false,true,false,false,false,false,false,false,false,false,false,false,false,false,false,false,false,false,false,false],"standing":[false,true,false,true,false,false,false,false,false,false,false,false,false,false,true,true,true,true,true,false,false,false,true,true,true,false,false,false,false,false,true,false,false,false,false,false,false,false,false,false,false,false,false,false,false,false,false,false,false],"rack":1,"rolls":[{"line":{"direction":"row","offset":1},"rack":1,"squares":[7,8,9,10,11],"count":5,"is_free":false}]},"balls_left":25,"resets_left":3,"marks":["blank","pin","blank","pin","blank","blank","blank","pin","pin","pin","pin","pin","blank","blank","pin","pin","pin","pin","pin","blank","blank","blank","pin","pin","pin","blank","blank","blank","blank","blank","pin","blank","blank","blank","blank","blank","blank","blank","blank","blank","blank","blank","blank","blank","blank","blank","blank","blank","blank"],"hinted":[7],"near_misses":0,"outcome":"spare"}],[{"frame":2},{"lane":{"side":5,"original":[false,false,true,false,false,false,false,false,true,true,true,false,false,false,true,true,true,true,true,false,false,true,true,false,true,true,false,false,true,true,false,true,true,false,false,false,false,false,false,false,false,false,false,false,false,false,false,false,false],"standing":[false,false,true,false,false,false,false,false,true,true,true,false,false,false,true,true,true,true,true,false,false,true,true,false,true,true,false,false,true,true,false,true,true,false,false,false,false,false,false,false,false,false,false,false,false,false,false,false,false],"rack":1,"rolls":[]},"balls_left":24,"resets_left":2,"marks":["blank","blank","blank","blank","blank","blank","blank","blank","blank","blank","blank","blank","blank","blank","blank","blank","blank","blank","blank","blank","blank","blank","blank","blank","blank","blank","blank","blank","blank","blank","blank","blank","blank","blank","blank","blank","blank","blank","blank","blank","blank","blank","blank","blank","blank","blank","blank","blank","blank"],"hinted":[],"near_misses":0,"outcome":"conceded"}],[{"frame":3},{"lane":{"side":5,"original":[false,false,true,true,false,false,false,false,false,true,false,true,false,false,false,false,true,false,false,false,false,true,true,true,false,false,false,false,true,true,true,false,false,false,false,false,false,false,false,false,false,false,false,false,false,false,false,false,false],"standing":[false,false,false,false,false,false,false,false,false,true,false,true,false,false,false,false,true,false,false,false,false,true,true,true,false,false,false,false,true,true,true,false,false,false,false,false,false,false,false,false,false,false,false,false,false,false,false,false,false],"rack":1,"rolls":[{"line":{"direction":"row","offset":0},"rack":1,"squares":[0,1,2,3,4],"count":2,"is_free":false}]},"balls_left":21,"resets_left":2,"marks":["blank","blank","blank","blank","blank","blank","blank","blank","blank","blank","blank","blank","blank","blank","blank","blank","blank","blank","blank","blank","blank","blank","blank","blank","blank","blank","blank","blank","blank","blank","blank","blank","blank","blank","blank","blank","blank","blank","blank","blank","blank","blank","blank","blank","blank","blank","blank","blank","blank"],"hinted":[],"near_misses":0}],[{"creature":707888721},{"lane":{"side":7,"original":[false,false,false,false,false,false,false,false,true,true,true,true,true,false,true,true,false,true,false,true,true,true,true,true,true,true,true,true,true,false,true,true,true,false,true,false,true,false,true,false,true,false,false,false,true,false,true,false,false],"standing":[false,false,false,false,false,false,false,false,true,true,true,true,true,false,true,true,false,true,false,true,true,true,true,true,true,true,true,true,true,false,true,true,true,false,true,false,true,false,true,false,true,false,false,false,true,false,true,false,false],"rack":1,"rolls":[{"line":{"direction":"row","offset":0},"rack":1,"squares":[0,1,2,3,4,5,6],"count":0,"is_free":false}]},"balls_left":31,"resets_left":2,"marks":["blank","blank","blank","blank","blank","blank","blank","blank","blank","blank","blank","blank","blank","blank","blank","blank","blank","blank","blank","blank","blank","blank","blank","blank","blank","blank","blank","blank","blank","blank","blank","blank","blank","blank","blank","blank","blank","blank","blank","blank","blank","blank","blank","blank","blank","blank","blank","blank","blank"],"hinted":[],"near_misses":0,"outcome":"conceded"}]],"first_outcomes":[[{"frame":2},"strike"],[{"frame":3},"conceded"]]}
