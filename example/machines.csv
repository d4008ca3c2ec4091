machine,capacity
CMM,1800
Deburr,1800
Drill,1800
Furnace,4000
Grinder,1800
Hone,1800
Lathe,1800
Mill,1800
Press,1800
Riveter,1800
Router,1800
Saw,1800
Welder,1800
