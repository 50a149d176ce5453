// Paints the whole wall, once, from a seed. Later marks cover earlier ones.
import ./first_painter
import ./herds { Herd }
import ./ice
import ./luck { Luck }
import ./peak
import ./plants
import ./river
import ./sky
import ./valley { Valley }
import ./village { Village }
import ./wall { Wall }

pub fn paint(seed: u32) -> Wall {
  var wall = Wall(), luck = Luck(seed)
  valley = Valley(seed)
  village = Village(valley, seed)
  herd = Herd(valley, village, seed)
  first_painter.paint(edit wall, valley, seed)
  sky.paint(edit wall, seed)
  plants.paint_ground(edit wall, edit luck)
  peak.paint(edit wall, valley, edit luck)
  plants.paint_grass(edit wall, valley, edit luck)
  ice.paint_drifts(edit wall, edit luck)
  river.paint(edit wall, valley, edit luck)
  ice.paint_glacier(edit wall, valley, edit luck)
  plants.paint_forest(edit wall, valley, village, herd.haunts(), edit luck)
  village.paint(edit wall, seed)
  herd.paint(edit wall, seed)
  ice.paint_snowfall(edit wall, edit luck)
  wall
}
