{"as_of":"2027-01-04","wait_days":14,"goal_episode":2,"front_page":{"seats":5,"new_seats":2,"per_genre":1,"seated":[{"rank":1,"tied":false,"series":"Iron Orchard","genre":"fantasy","score":0.84,"newcomer":false},{"rank":4,"tied":false,"series":"Moth & Mortar","genre":"fantasy","score":0.752,"newcomer":true},{"rank":6,"tied":false,"series":"Desk Goblins","genre":"comedy","score":0.709,"newcomer":false},{"rank":8,"tied":false,"series":"Tea, Again","genre":"comedy","score":0.637,"newcomer":true},{"rank":9,"tied":false,"series":"Cellar Door","genre":"horror","score":0.609,"newcomer":false}],"stalled":[]},"ranked":[{"rank":1,"tied":false,"series":"Iron Orchard","genre":"fantasy","score":0.84,"expected":0.8493,"episodes":1,"readers":5000},{"rank":2,"tied":false,"series":"The Salt Road","genre":"fantasy","score":0.81,"expected":0.8197,"episodes":1,"readers":5000},{"rank":3,"tied":false,"series":"Ninth Lantern","genre":"fantasy","score":0.78,"expected":0.79,"episodes":1,"readers":5000},{"rank":4,"tied":false,"series":"Moth & Mortar","genre":"fantasy","score":0.752,"expected":0.7761,"episodes":1,"readers":800},{"rank":5,"tied":false,"series":"Glass Harbor","genre":"fantasy","score":0.728,"expected":0.7528,"episodes":1,"readers":800},{"rank":6,"tied":false,"series":"Desk Goblins","genre":"comedy","score":0.709,"expected":0.7196,"episodes":1,"readers":5000},{"rank":7,"tied":false,"series":"Pigeon Court","genre":"comedy","score":0.669,"expected":0.6801,"episodes":1,"readers":5000},{"rank":8,"tied":false,"series":"Tea, Again","genre":"comedy","score":0.637,"expected":0.6642,"episodes":1,"readers":800},{"rank":9,"tied":false,"series":"Cellar Door","genre":"horror","score":0.609,"expected":0.6203,"episodes":1,"readers":5000},{"rank":10,"tied":false,"series":"Night Shift","genre":"horror","score":0.549,"expected":0.5778,"episodes":1,"readers":800}],"unranked":[],"drops":[],"patterns":[{"genre":"comedy","episodes":"1","continuing":0.6878,"strength":56.9},{"genre":"comedy","episodes":"2","continuing":0.7164,"strength":16.3},{"genre":"comedy","episodes":"3","continuing":0.7164,"strength":16.3},{"genre":"comedy","episodes":"4-5","continuing":0.7164,"strength":16.3},{"genre":"comedy","episodes":"6-9","continuing":0.7164,"strength":16.3},{"genre":"comedy","episodes":"10-19","continuing":0.7164,"strength":16.3},{"genre":"comedy","episodes":"20+","continuing":0.7164,"strength":16.3},{"genre":"fantasy","episodes":"1","continuing":0.791,"strength":59.4},{"genre":"fantasy","episodes":"2","continuing":0.7164,"strength":16.3},{"genre":"fantasy","episodes":"3","continuing":0.7164,"strength":16.3},{"genre":"fantasy","episodes":"4-5","continuing":0.7164,"strength":16.3},{"genre":"fantasy","episodes":"6-9","continuing":0.7164,"strength":16.3},{"genre":"fantasy","episodes":"10-19","continuing":0.7164,"strength":16.3},{"genre":"fantasy","episodes":"20+","continuing":0.7164,"strength":16.3},{"genre":"horror","episodes":"1","continuing":0.7164,"strength":16.3},{"genre":"horror","episodes":"2","continuing":0.7164,"strength":16.3},{"genre":"horror","episodes":"3","continuing":0.7164,"strength":16.3},{"genre":"horror","episodes":"4-5","continuing":0.7164,"strength":16.3},{"genre":"horror","episodes":"6-9","continuing":0.7164,"strength":16.3},{"genre":"horror","episodes":"10-19","continuing":0.7164,"strength":16.3},{"genre":"horror","episodes":"20+","continuing":0.7164,"strength":16.3}]}
