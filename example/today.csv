machine,cell,fixed
Saw,10,
Lathe,10,
Mill,10,
Drill,10,
Router,10,
Furnace,20,yes
Grinder,20,
Hone,20,
Deburr,20,
CMM,30,
Press,40,yes
Riveter,40,
Welder,40,
