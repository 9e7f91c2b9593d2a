tree,species
Old Red,Japanese maple
Cascade,Juniper
