// The land that a herd has to fit into: where an animal may stand, and how new it may be there.
import shading { Vec2, vec2 }
import ./ages
import ./animal { Figure }
import ./haunts { Haunt }
import ./luck { Luck }
import ./opening
import ./valley { Valley }
import ./village { Village }

// `lamplit_river` has points along the stretch of river that shows by lamplight.
pub type Pasture { valley: Valley, village: Village, lamplit_river: List<Vec2> }

pub fn Pasture.new(valley: Valley, village: Village) -> Pasture {
  lamplit_river = List.filled_by(20, k => valley.river(F32(k) * 0.02, ages.newest))
  Pasture { valley, village, lamplit_river }
}

pub fn place_on_the_ground(edit luck: Luck) -> Vec2 {
  vec2(luck.between(-0.8, 0.8), luck.between(0, 0.78))
}

// Whether an animal's body is in view, and clear of the rest of the herd and of the river.
pub fn Pasture.has_room_for(self, haunt: Haunt, herd: [Haunt]) -> Bool {
  body = haunt.body()
  body.is_within(opening.herd_radius)
    and not herd.any(other => other.body().overlaps(body))
    and [2400, 3000, 9000, 15_000, 21_000].all(
      years => @valley.distance_to_river(haunt.feet, F32(years)) > haunt.scale * 40 + 0.02
    )
}

// Whether a goat covers over a tenth of the river by lamplight.
pub fn Pasture.is_river_hidden_by(self, goat: Figure) -> Bool {
  @lamplit_river.count(at => goat.covers(at)) * 10 > @lamplit_river.size
}

// When an animal first shows as the eye looks back, and the dates that its newest painting can
// have. One from before the village has faded out before the oldest hut begins to show.
pub table Debut      | newest: u16 | oldest: u16 {
  by_lamplight       | 2100        | 2400
  in_the_dark        | 2600        | 2950
  before_the_village | 5400        | 5400
}

pub fn Debut.pick_date(self, edit luck: Luck) -> u16 {
  if @newest == @oldest { @newest } else { u16(luck.whole(@newest, @oldest)) }
}

// No animal is in the village's way while that stands, and a goat that the iris, the lamp or
// another goat would cut waits for the dark.
pub fn Pasture.soonest_debut(self, haunt: Haunt, herd: [Haunt]) -> Debut {
  if @village.is_in_the_way_of(haunt.room()) { return :before_the_village }
  room = haunt.goats_room()
  is_whole = opening.shows_by_lamplight(room)
    and not herd.any(other => other.newest <= ages.newest and other.goats_room().overlaps(room))
  if is_whole { :by_lamplight } else { :in_the_dark }
}
