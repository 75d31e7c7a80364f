team 1 Comets  city Chicago    strength 3
team 2 Herons  city Houston    strength 2
team 3 Nomads  city "New York" strength 2
team 4 Yetis   city "New York" strength 1.5
team 5 Otters  city Omaha      strength 1
team 6 Pilots  city Portland   strength 1

round "Wild Card" byes 2
round Semifinals  reseed
round Final       at "Las Vegas"

chance Nomads beats Pilots 60%  # This overrides their strengths.
