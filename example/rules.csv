species,job,every,season,recovery
Japanese maple,repot,2 years,spring - 4 weeks to spring + 1 week,8 weeks
Japanese maple,heavy prune,3 years,fall + 1 week to fall + 5 weeks,6 months
Japanese maple,feed,8 weeks,spring + 4 weeks to fall - 4 weeks,none
Juniper,repot,3 years,spring - 2 weeks to spring + 4 weeks,3 months
Juniper,heavy prune,2 years,spring - 6 weeks to spring or fall - 6 weeks to fall,4 months
Juniper,wire,1 year,fall to spring - 4 weeks,none
Juniper,trunk bend,as needed,,1 year
