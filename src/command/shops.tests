// The routings and floors that several files in this folder use.
import ../samples { header }

pub const one_pin = "{header}Pin,100,10,Saw,1\nPin,100,20,Lathe,2\n"

pub const four_parts = header + """
  Pin,1000,10,Saw,0.1
  Pin,1000,20,Lathe,0.5
  Pin,1000,30,Grinder,0.2
  Rib,600,10,Mill,1
  Rib,600,20,Drill,0.5
  Rib,600,30,Deburr,0.25
  Axle,150,10,Saw,0.2
  Axle,150,20,Lathe,1
  Axle,150,30,Deburr,0.2
  Spar,70,10,Saw,0.5
  Spar,70,20,Mill,2
  Spar,70,30,Drill,1

  """

// Today's floor, with all of those four parts' machines together.
pub const one_cell =
  "machine,cell\nSaw,410\nLathe,410\nDrill,410\nMill,410\nDeburr,410\nGrinder,410\n"

// Pins and Shafts are turned, and Spars and Ribs are milled. Only Pins go on to the Hone, which is
// one machine too many for a cell of three.
pub fn honed_parts(hone_hours: Str = "0.3", shafts: Int = 300, has_deburr: Bool = true) -> Text {
  routings = """
    Pin,1000,10,Saw,0.1
    Pin,1000,20,Lathe,0.5
    Pin,1000,30,Grinder,0.2
    Pin,1000,40,Hone,{hone_hours}
    Shaft,{shafts},10,Saw,0.1
    Shaft,{shafts},20,Lathe,0.5
    Shaft,{shafts},30,Grinder,0.2
    Spar,70,10,Saw,0.1
    Spar,70,20,Mill,1
    Spar,70,30,Drill,0.5
    Rib,600,10,Mill,1
    Rib,600,20,Drill,0.5

    """
  "{header}{routings}{if has_deburr { "Rib,600,30,Deburr,0.25\n" } else { "" }}"
}
