series,genre,episode,week,started,continued,next_released
Iron Orchard,fantasy,1,2026-08-03,48000,30896,2026-08-10
Iron Orchard,fantasy,1,2026-12-28,900,180,2026-08-10
Iron Orchard,fantasy,2,2026-08-10,30896,25693,2026-08-17
Iron Orchard,fantasy,3,2026-08-17,25693,23300,2026-08-24
Iron Orchard,fantasy,4,2026-08-24,23300,21814,2026-08-31
Iron Orchard,fantasy,5,2026-08-31,21814,20609,2026-09-07
Iron Orchard,fantasy,6,2026-09-07,20609,19655,2026-09-14
Iron Orchard,fantasy,7,2026-09-14,19655,18951,2026-09-21
Iron Orchard,fantasy,8,2026-09-21,18951,18261,2026-09-28
Iron Orchard,fantasy,9,2026-09-28,18261,17573,2026-10-05
Iron Orchard,fantasy,10,2026-10-05,17573,17105,2026-10-12
Iron Orchard,fantasy,11,2026-10-12,17105,0,
The Salt Road,fantasy,1,2026-08-17,9000,5943,2026-08-24
The Salt Road,fantasy,2,2026-08-24,5943,5068,2026-08-31
The Salt Road,fantasy,3,2026-08-31,5068,4655,2026-09-07
The Salt Road,fantasy,4,2026-09-07,4655,4373,2026-09-14
The Salt Road,fantasy,5,2026-09-14,4373,4155,2026-09-21
The Salt Road,fantasy,6,2026-09-21,4155,2554,2026-09-28
The Salt Road,fantasy,7,2026-09-28,2554,2479,2026-10-05
The Salt Road,fantasy,8,2026-10-05,2479,2407,2026-10-12
The Salt Road,fantasy,9,2026-10-12,2407,2307,2026-10-19
The Salt Road,fantasy,10,2026-10-19,2307,2242,2026-10-26
The Salt Road,fantasy,11,2026-10-26,2242,0,
Ninth Lantern,fantasy,1,2026-09-07,2200,1203,2026-09-14
Ninth Lantern,fantasy,2,2026-09-14,1203,928,2026-09-21
Ninth Lantern,fantasy,3,2026-09-21,928,818,2026-09-28
Ninth Lantern,fantasy,4,2026-09-28,818,758,2026-10-05
Ninth Lantern,fantasy,5,2026-10-05,758,689,2026-10-12
Ninth Lantern,fantasy,6,2026-10-12,689,661,2026-10-19
Ninth Lantern,fantasy,7,2026-10-19,661,629,2026-10-26
Ninth Lantern,fantasy,8,2026-10-26,629,0,
Moth & Mortar,fantasy,1,2026-11-30,180,136,2026-12-07
Moth & Mortar,fantasy,2,2026-12-07,136,122,2026-12-14
Moth & Mortar,fantasy,3,2026-12-14,122,112,2026-12-21
Moth & Mortar,fantasy,4,2026-12-21,112,106,2026-12-28
Moth & Mortar,fantasy,5,2026-12-28,106,105,2027-01-04
Moth & Mortar,fantasy,6,2027-01-04,105,0,
Desk Goblins,comedy,1,2026-08-03,31000,16184,2026-08-10
Desk Goblins,comedy,2,2026-08-10,16184,13660,2026-08-17
Desk Goblins,comedy,3,2026-08-17,13660,12701,2026-08-24
Desk Goblins,comedy,4,2026-08-24,12701,12071,2026-08-31
Desk Goblins,comedy,5,2026-08-31,12071,11608,2026-09-07
Desk Goblins,comedy,6,2026-09-07,11608,11249,2026-09-14
Desk Goblins,comedy,7,2026-09-14,11249,10888,2026-09-21
Desk Goblins,comedy,8,2026-09-21,10888,10554,2026-09-28
Desk Goblins,comedy,9,2026-09-28,10554,10227,2026-10-05
Desk Goblins,comedy,10,2026-10-05,10227,10030,2026-10-12
Desk Goblins,comedy,11,2026-10-12,10030,0,
"Tea, Again",comedy,1,2026-10-05,1400,791,2026-10-12
"Tea, Again",comedy,2,2026-10-12,791,705,2026-10-19
"Tea, Again",comedy,3,2026-10-19,705,666,2026-10-26
"Tea, Again",comedy,4,2026-10-26,666,645,2026-11-02
"Tea, Again",comedy,5,2026-11-02,645,628,2026-11-09
"Tea, Again",comedy,6,2026-11-09,628,612,2026-11-16
"Tea, Again",comedy,7,2026-11-16,612,0,
Pigeon Court,comedy,1,2026-09-14,800,365,2026-09-21
Pigeon Court,comedy,2,2026-09-21,365,286,2026-09-28
Pigeon Court,comedy,3,2026-09-28,286,261,2026-10-05
Pigeon Court,comedy,4,2026-10-05,261,246,2026-10-12
Pigeon Court,comedy,5,2026-10-12,246,0,
Two Left Hooves,comedy,1,2026-12-07,4,4,2026-12-14
Two Left Hooves,comedy,2,2026-12-14,4,4,2026-12-21
Two Left Hooves,comedy,3,2026-12-21,4,0,
Small Talk,comedy,1,2026-12-07,4,4,2026-12-14
Small Talk,comedy,2,2026-12-14,4,4,2026-12-21
Small Talk,comedy,3,2026-12-21,4,0,
Cellar Door,horror,1,2026-12-21,260,146,2026-12-28
Cellar Door,horror,2,2026-12-28,146,0,
