{"as_of":"2027-01-04","wait_days":14,"goal_episode":4,"front_page":{"seats":2,"new_seats":2,"seated":[{"rank":2,"tied":false,"series":"Ash","genre":"drama","score":0.442,"newcomer":false},{"rank":3,"tied":false,"series":"Cedar","genre":"drama","score":0.324,"newcomer":true}],"stalled":[{"rank":1,"tied":false,"series":"Birch","last_release":"2026-09-16"}]},"ranked":[{"rank":1,"tied":false,"series":"Birch","genre":"drama","score":0.5,"expected":0.5802,"episodes":2,"readers":1000},{"rank":2,"tied":false,"series":"Ash","genre":"drama","score":0.442,"expected":0.4683,"episodes":3,"readers":1000},{"rank":3,"tied":false,"series":"Cedar","genre":"drama","score":0.324,"expected":0.3849,"episodes":2,"readers":400}],"unranked":[],"drops":[],"patterns":[{"genre":"drama","episodes":"1","continuing":0.6336,"strength":15.5},{"genre":"drama","episodes":"2","continuing":0.8382,"strength":34.4},{"genre":"drama","episodes":"3","continuing":0.8642,"strength":23.6},{"genre":"drama","episodes":"4-5","continuing":0.8642,"strength":23.6},{"genre":"drama","episodes":"6-9","continuing":0.8642,"strength":23.6},{"genre":"drama","episodes":"10-19","continuing":0.8642,"strength":23.6},{"genre":"drama","episodes":"20+","continuing":0.8642,"strength":23.6}]}
