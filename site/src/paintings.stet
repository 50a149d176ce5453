// Paints the whole wall, once, from a seed. Later marks cover earlier ones.
import ./luck { Luck }
import ./peak
import ./valley { Valley }
import ./wall { Wall }

pub fn paint(seed: u32) -> Wall {
  var wall = Wall(), luck = Luck(seed)
  valley = Valley(seed)
  peak.paint(edit wall, valley, edit luck)
  wall
}
