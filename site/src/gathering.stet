// Gives each of a herd's animals a place, a size and a newest date. Chance proposes places, and of
// those that the pasture has room for, the nearest to a trail is taken.
import shading { Vec2, mix, saturate }
import ./ages
import ./haunts { Haunt }
import ./luck { Luck }
import ./pasture { Pasture, place_on_the_ground }

pub fn gather(pasture: Pasture, count: Int, edit luck: Luck) -> List<Haunt> {
  var growth: F32 = 1
  loop {
    if along_a_trail(pasture, count, growth, edit luck) is some(herd) { return herd }

    // Each herd that's tried is a little smaller than the last, so that one is sure to fit.
    growth *= 0.997
  }
}

// Gives none if the herd has left itself no room.
pub fn along_a_trail(pasture: Pasture, count: Int, growth: F32, edit luck: Luck) -> List<Haunt>? {
  (from, to) = (place_on_the_ground(edit luck), place_on_the_ground(edit luck))
  var herd = List<Haunt>()
  for k in 0..count {
    // The two goats that show by lamplight choose first, and then the herd's leader.
    size = growth * (if k == 2 { 1.4 } else { luck.between(0.75, 1.15) })
    places = List.filled_by(200, _ => propose(pasture, size, herd, edit luck)).filter(haunt => {
      (k >= 2 or haunt.newest <= ages.newest) and pasture.has_room_for(haunt, herd)
    })

    herd.push(try places.min_by(haunt => distance_to_trail(haunt.feet, from, to)))
  }

  herd
}

fn propose(pasture: Pasture, size: F32, herd: [Haunt], edit luck: Luck) -> Haunt {
  feet = place_on_the_ground(edit luck)
  scale = mix(0.0019, 0.0029, feet.y) * size

  // The first goat has full horns, so that it's known for one at a glance.
  horns = (if herd.is_empty() { 1 } else { saturate(size * 3 - 2) }) * 1.15
  var haunt = Haunt { feet, scale, horns, newest: ages.newest }
  haunt.newest = pasture.soonest_debut(haunt, herd).pick_date(edit luck)
  haunt
}

fn distance_to_trail(at: Vec2, from: Vec2, to: Vec2) -> F32 {
  along = saturate((at - from).dot(to - from) / max((to - from).length_squared(), 0.0001))
  (at - from.mix(to, along)).length()
}
