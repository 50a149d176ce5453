// Where a valley's animals stand. Chance proposes places, and each is checked against the river,
// the village, the iris and the rest of the herd.
import shading { Vec2, mix, saturate, vec2 }
import ./ages { Age }
import ./animal { Figure }
import ./herds
import ./luck { Luck }
import ./opening
import ./patch { Patch }
import ./valley { Valley }
import ./village { Village }

// A place on the wall where every generation painted an animal, as far forward as `newest`. Later
// painters needed some of the room for their huts and fields. `horns` scales the animal's horns.
// `temper` sets how it wanders and turns, and if that's none it's left to the painter's luck.
pub data Haunt { feet: Vec2, scale: F32, horns: F32, newest: u16, temper: F32? = none }

// How far an animal wanders from its haunt, each way.
pub const wandering = vec2(0.045, 0.015)

// An animal that's no newer than this has faded out before the oldest hut begins to show.
const before_the_village = 5400

// Valley 1's herd was placed by hand.
pub const first_herd: List<Haunt> = [
  Haunt { feet: vec2(0.27, 0.02), scale: 0.0016, horns: 1, newest: 2300 },
  Haunt { feet: vec2(-0.33, 0.04), scale: 0.0017, horns: 0.3, newest: 5400 },
  Haunt { feet: vec2(0.64, 0.06), scale: 0.0018, horns: 0.3, newest: 2760 },
  Haunt { feet: vec2(-0.7, 0.16), scale: 0.0021, horns: 0.8, newest: 6330 },
  Haunt { feet: vec2(0.42, 0.33), scale: 0.0026, horns: 0.3, newest: 2200 },
  Haunt { feet: vec2(-0.44, 0.4), scale: 0.0032, horns: 1.15, newest: 2380 },
  Haunt { feet: vec2(0.68, 0.38), scale: 0.0015, horns: 0, newest: 2900 },
  Haunt { feet: vec2(-0.36, 0.68), scale: 0.0019, horns: 0, newest: 2650 },
  Haunt { feet: vec2(0.37, 0.73), scale: 0.0033, horns: 0.9, newest: 4650 },
]

// A valley's haunts, from the farthest to the nearest.
pub fn find(valley: Valley, village: Village, seed: u32) -> List<Haunt> {
  if seed == 1 { return first_herd }
  var luck = Luck(seed), growth: F32 = 1
  pasture = Pasture { valley, village, count: 6 + Int(seed) * 3 % 5 }
  loop {
    if pasture.gather(growth, edit luck) is some(herd) {
      return pasture.settle(herd, edit luck).sorted_by(haunt => haunt.feet.y)
    }

    // Each herd that's tried is a little smaller than the last, so that one is sure to fit.
    growth *= 0.997
  }
}

// The land that a herd of `count` animals has to fit into.
data Pasture { valley: Valley, village: Village, count: Int }

// The herd keeps as near as it can to one trail. Gives none if it has left itself no room.
fn Pasture.gather(self, growth: F32, edit luck: Luck) -> List<Haunt>? {
  (from, to) = (place_on_the_ground(edit luck), place_on_the_ground(edit luck))
  var herd = List<Haunt>()
  for k in 0..@count {
    // The two goats that show by lamplight choose first, and then the herd's leader.
    size = growth * (if k == 2 { 1.4 } else { luck.between(0.75, 1.15) })
    places = List.filled_by(200, _ => @propose(size, herd, edit luck)).filter(haunt => {
      (k >= 2 or haunt.newest <= ages.newest) and @has_room_for(haunt, herd)
    })

    herd.push(try places.min_by(haunt => distance_to_trail(haunt.feet, from, to)))
  }

  herd
}

fn place_on_the_ground(edit luck: Luck) -> Vec2 {
  vec2(luck.between(-0.8, 0.8), luck.between(0, 0.78))
}

fn distance_to_trail(at: Vec2, from: Vec2, to: Vec2) -> F32 {
  along = saturate((at - from).dot(to - from) / max((to - from).length_squared(), 0.0001))
  (at - from.mix(to, along)).length()
}

fn Pasture.propose(self, size: F32, herd: [Haunt], edit luck: Luck) -> Haunt {
  feet = place_on_the_ground(edit luck)
  scale = mix(0.0019, 0.0029, feet.y) * size

  // The first goat has full horns, so that it's known for one at a glance.
  horns = (if herd.is_empty() { 1 } else { saturate(size * 3 - 2) }) * 1.15
  haunt = Haunt { feet, scale, horns, newest: before_the_village }
  if @village.is_in_the_way_of(haunt.room()) { return haunt }

  // A goat that the iris, the lamp or another goat would cut waits for the dark.
  is_whole = haunt.is_whole_by_lamplight(herd)
  Haunt {
    ..haunt,
    newest: u16(if is_whole { luck.whole(2100, 2400) } else { luck.whole(2600, 2950) }),
  }
}

fn Haunt.is_whole_by_lamplight(self, herd: [Haunt]) -> Bool {
  opening.shows_by_lamplight(@goats_room())
    and not herd.any(
      other => other.newest <= ages.newest and other.goats_room().overlaps(@goats_room())
    )
}

// Turns and moves a herd's animals until each can be made out by itself at every height. They keep
// their dates, so each height has as many as were gathered.
fn Pasture.settle(self, take queue: List<Haunt>, edit luck: Luck) -> List<Haunt> {
  // At first they only turn, so that the herd keeps its own arrangement if it can.
  var freedom: F32 = 0
  loop {
    var herd = Settled {}
    for haunt in queue {
      if not @find_a_place(haunt, freedom, edit herd, edit luck) { break }
    }

    if herd.haunts.size == queue.size { return herd.haunts }

    // The animal that was left with no place chooses first next time. All of them may stray
    // further, and are a little smaller, so that they're sure to fit in the end.
    left_out = queue.remove(herd.haunts.size)
    queue.insert(0, left_out)
    for edit haunt in queue { haunt.scale *= 0.9997 }
    freedom = min(freedom + 0.1, 1)
  }
}

// The animals that have a place so far, and their figures at each age's height.
data Settled { haunts: List<Haunt> = [], figures: List<(Age, Figure)> = [] }

const places_to_try = 300

// Each try has another temper. Later ones move the animal further, up to `freedom` of the way to
// some other place.
fn Pasture.find_a_place(
  self,
  gathered: Haunt,
  freedom: F32,
  edit herd: Settled,
  edit luck: Luck,
) -> Bool {
  for k in 0..places_to_try {
    feet = gathered.feet.mix(place_on_the_ground(edit luck), freedom * F32(k) / places_to_try)
    (haunt, temper) = (Haunt { ..gathered, feet }, luck.between(0, 100))
    if not @has_room_for(haunt, herd.haunts) or not @suits_its_dates(haunt, herd.haunts) {
      continue
    }

    if not @hides_the_river(haunt, temper) and herd.admit(haunt, temper) { return true }
  }

  false
}

fn Pasture.suits_its_dates(self, haunt: Haunt, herd: [Haunt]) -> Bool {
  (haunt.newest >= before_the_village or not @village.is_in_the_way_of(haunt.room()))
    and (haunt.newest > ages.newest or haunt.is_whole_by_lamplight(herd))
}

// Whether a goat covers over a tenth of the stretch of river that shows by lamplight.
fn Pasture.hides_the_river(self, haunt: Haunt, temper: F32) -> Bool {
  goat = herds.figure_at(haunt, temper, ages.newest) else return false
  river = List.filled_by(20, k => @valley.river(F32(k) * 0.02, ages.newest))
  river.count(at => goat.covers(at)) * 10 > river.size
}

// Adds an animal if, at every height, its head is in the opening and its figure is clear of the
// others. The oldest are tried first, since they're the largest.
fn Settled.admit(edit self, haunt: Haunt, temper: F32) -> Bool {
  var figures = List<(Age, Figure)>()
  for age in reverse Age.all {
    figure = herds.figure_at(haunt, temper, age.years) else continue
    if not figure.has_head_within(opening.clear_radius_at(age.width()))
        or @figures.any(((other_age, other)) => other_age == age and other.overlaps(figure)) {
      return false
    }

    figures.push((age, figure))
  }

  @haunts.push(Haunt { ..haunt, temper })
  @figures += figures
  true
}

fn Pasture.has_room_for(self, haunt: Haunt, herd: [Haunt]) -> Bool {
  haunt.body().is_within(opening.herd_radius)
    and not herd.any(other => other.body().overlaps(haunt.body()))
    and [2400, 3000, 9000, 15_000, 21_000].all(
      years => @valley.distance_to_river(haunt.feet, F32(years)) > haunt.scale * 40 + 0.02
    )
}

// Roughly where an animal's body is, before it wanders.
fn Haunt.body(self) -> Patch { Patch.above(@feet, @scale * 62 + 0.015, @scale * 88) }

// All that an animal can cover while the village stands, as it turns from a goat into a deer.
fn Haunt.room(self) -> Patch { @covering(118, 157) }

// All that it can cover by lamplight.
fn Haunt.goats_room(self) -> Patch { @covering(70, 116) }

// A hoof can reach five of an Anatomy's units below the ground.
fn Haunt.covering(self, reach: F32, height: F32) -> Patch {
  Patch.above(@feet, @scale * reach, @scale * height).grown_by(wandering + @scale * 5)
}
