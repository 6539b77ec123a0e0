// A whole wall, laid brick by brick.
import ./bond { Bond }
import ./lattice { Lattice, Radius }
import ./rows { Brick, Kind, lay_row }
import ./shift { best_shift }
import ./wall { Wall }

pub type Plan {
  pub readonly wall: Wall,
  pub readonly bond: Bond,
  pub readonly lattice: Lattice,
  pub readonly complete_diamonds: Size,
  pub readonly rows: List<List<Brick>>,  // from the bottom up
}

pub fn Plan.new(take wall: Wall, take bond: Bond, radius: Radius) -> Plan {
  choice = best_shift(wall, radius)
  var laid = List<List<Brick>>()
  for y in 0..wall.height { laid.push(lay_row(wall, bond, choice.lattice, y)) }

  Plan {
    wall,
    bond,
    lattice: choice.lattice,
    complete_diamonds: choice.complete_diamonds,
    rows: laid,
  }
}

pub fn Plan.count(self, kind: Kind) -> Int {
  @rows.sum(row => row.count(brick => brick.kind == kind))
}
