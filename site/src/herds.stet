// A valley's herd. Chance gathers it along a trail, and then poses each animal in it.
import shading { vec2 }
import ./gathering
import ./haunts { Haunt }
import ./lineage { Lineage }
import ./luck { Luck }
import ./pasture { Pasture }
import ./posing
import ./valley { Valley }
import ./village { Village }
import ./wall { Wall }

// Only valley 1's herd was placed by hand, and its tempers are left to the painter's luck. Either
// kind runs from the farthest animal to the nearest.
pub type Herd = by_hand | by_chance(List<Lineage>)

pub const first_herd: List<Haunt> = [
  Haunt { feet: vec2(0.27, 0.02), scale: 0.0016, horns: 1, newest: 2300 },
  Haunt { feet: vec2(-0.33, 0.04), scale: 0.0017, horns: 0.3, newest: 5400 },
  Haunt { feet: vec2(0.64, 0.06), scale: 0.0018, horns: 0.3, newest: 2760 },
  Haunt { feet: vec2(-0.7, 0.16), scale: 0.0021, horns: 0.8, newest: 6330 },
  Haunt { feet: vec2(0.42, 0.33), scale: 0.0026, horns: 0.3, newest: 2200 },
  Haunt { feet: vec2(-0.44, 0.4), scale: 0.0032, horns: 1.15, newest: 2380 },
  Haunt { feet: vec2(0.68, 0.38), scale: 0.0015, horns: 0, newest: 2900 },
  Haunt { feet: vec2(-0.36, 0.68), scale: 0.0019, horns: 0, newest: 2650 },
  Haunt { feet: vec2(0.37, 0.73), scale: 0.0033, horns: 0.9, newest: 4650 },
]

pub fn Herd.new(valley: Valley, village: Village, seed: u32) -> Herd {
  if seed == 1 { return :by_hand }
  var luck = Luck(seed)
  land = Pasture(valley, village)
  gathered = gathering.gather(land, count_in(seed), edit luck)
  :by_chance(posing.pose(land, gathered, edit luck).sorted_by(one => one.haunt.feet.y))
}

// A herd has six to ten animals. The count goes round those five in steps of three, so that each
// valley's differs from the next one's by at least two.
fn count_in(seed: u32) -> Int { 6 + Int(seed) * 3 % 5 }

pub fn Herd.haunts(self) -> List<Haunt> {
  match self {
    :by_hand => first_herd
    :by_chance(lineages) => lineages.map(one => one.haunt)
  }
}

// A herd has its own luck, so that a change to the scenery doesn't repaint it.
pub fn Herd.paint(self, edit wall: Wall, seed: u32) {
  var luck = Luck(seed)
  match self {
    :by_hand => for haunt in first_herd { Lineage.at(haunt, edit luck).paint(edit wall, edit luck) }
    :by_chance(lineages) => for one in lineages { one.paint(edit wall, edit luck) }
  }
}
