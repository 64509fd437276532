{"as_of":"2027-01-04","wait_days":14,"goal_episode":4,"ranked":[{"rank":1,"tied":false,"series":"Cedar","genre":"drama","score":0.535,"expected":0.5471,"episodes":3,"readers":5000},{"rank":2,"tied":false,"series":"Ash","genre":"drama","score":0.532,"expected":0.5469,"episodes":3,"readers":3000},{"rank":3,"tied":false,"series":"Dawn","genre":"drama","score":0.528,"expected":0.5468,"episodes":3,"readers":2000},{"rank":4,"tied":false,"series":"Birch","genre":"drama","score":0.315,"expected":0.3278,"episodes":3,"readers":4000}],"unranked":[{"series":"Echo","genre":"drama"}],"drops":[{"series":"Birch","episode":3,"readers":2380,"lost":1071,"typical_loss":0.1571},{"series":"Cedar","episode":22,"readers":2575,"lost":772,"typical_loss":0.095},{"series":"Echo","episode":30,"readers":400,"lost":200,"typical_loss":0.095}],"patterns":[{"genre":"drama","episodes":"1","continuing":0.6974,"strength":100},{"genre":"drama","episodes":"2","continuing":0.8457,"strength":100},{"genre":"drama","episodes":"3","continuing":0.8329,"strength":8.9},{"genre":"drama","episodes":"4-5","continuing":0.8429,"strength":14.1},{"genre":"drama","episodes":"6-9","continuing":0.8429,"strength":14.1},{"genre":"drama","episodes":"10-19","continuing":0.9648,"strength":100},{"genre":"drama","episodes":"20+","continuing":0.8876,"strength":6.3}]}
