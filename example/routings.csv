part,quantity,operation,machine,hours
Actuator rod,900,10,Saw,0.1
Actuator rod,900,20,Lathe,0.6
Actuator rod,900,30,Furnace,0.4
Actuator rod,900,40,Grinder,0.5
Actuator rod,900,50,CMM,0.1
Hinge pin,2400,10,Saw,0.05
Hinge pin,2400,20,Lathe,0.2
Hinge pin,2400,30,Furnace,0.1
Hinge pin,2400,40,Grinder,0.15
Bushing,3000,10,Saw,0.02
Bushing,3000,20,Lathe,0.1
Bushing,3000,30,Hone,0.15
Gear axle,240,10,Saw,0.2
Gear axle,240,20,Lathe,1.2
Gear axle,240,30,Furnace,1
Gear axle,240,40,Grinder,1.1
Gear axle,240,50,Hone,0.8
Gear axle,240,60,CMM,0.5
Valve spool,600,10,Lathe,0.2
Valve spool,600,20,Furnace,0.2
Valve spool,600,30,Grinder,0.4
Valve spool,600,40,Hone,0.3
Wing rib,480,10,Mill,1.6
Wing rib,480,20,Drill,0.5
Wing rib,480,30,Deburr,0.4
Wing rib,480,40,CMM,0.5
Spar fitting,360,10,Saw,0.1
Spar fitting,360,20,Mill,1.2
Spar fitting,360,30,Drill,0.4
Spar fitting,360,40,Deburr,0.3
Spar fitting,360,50,CMM,0.4
Flap track,120,10,Mill,2.5
Flap track,120,20,Furnace,1.5
Flap track,120,30,Mill,1
Flap track,120,40,Drill,0.6
Flap track,120,50,CMM,0.8
Pump housing,200,10,Mill,1.5
Pump housing,200,20,Drill,0.9
Pump housing,200,30,Deburr,0.4
Pump housing,200,40,CMM,0.7
Seat rail,700,10,Drill,0.5
Seat rail,700,20,Deburr,0.2
Seat rail,700,30,CMM,0.1
Skin panel,500,10,Router,0.8
Skin panel,500,20,Press,0.6
Skin panel,500,30,Riveter,1.2
Bracket,550,10,Router,0.1
Bracket,550,20,Deburr,0.05
Bracket,550,30,Press,0.1
Bracket,550,40,Riveter,0.1
Clip,4000,10,Router,0.03
Clip,4000,20,Press,0.04
Air duct,650,10,Router,0.3
Air duct,650,20,Press,0.5
Air duct,650,30,Welder,1.4
Air duct,650,40,Riveter,0.3
Heat shield,300,10,Router,0.4
Heat shield,300,20,Press,0.5
Heat shield,300,30,Furnace,0.6
Heat shield,300,40,Welder,1.1
