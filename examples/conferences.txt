conference East
conference West

team 1 Comets city Chicago    strength 3 conference East rank 1
team 2 Nomads city "New York" strength 1 conference East rank 4
team 3 Otters city Omaha      strength 1 conference East rank 6
team 1 Herons city Houston    strength 1 conference West rank 2
team 2 Yetis  city "New York" strength 3 conference West rank 3
team 3 Pilots city Portland   strength 1 conference West rank 5

round "Wild Card" byes 1
round "Conference Finals" reseed
round Final
