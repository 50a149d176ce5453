// Gives each animal of a gathered herd a temper, and moves it if need be, until each can be made
// out by itself at every height. They keep their dates, so each height has as many as were
// gathered.
import ./ages { Age }
import ./animal { Figure }
import ./haunts { Haunt }
import ./lineage { Lineage }
import ./luck { Luck }
import ./opening
import ./pasture { Pasture, place_on_the_ground }

pub fn pose(pasture: Pasture, take queue: List<Haunt>, edit luck: Luck) -> List<Lineage> {
  // At first they only turn, so that the herd keeps its own arrangement if it can.
  var freedom: F32 = 0
  loop {
    var posed = Posed {}
    for haunt in queue {
      if not posed.find_a_place(pasture, haunt, freedom, edit luck) { break }
    }

    if posed.lineages.size == queue.size { return posed.lineages }

    // The animal that was left with no place chooses first next time. All of them may stray
    // further, and are a little smaller, so that they're sure to fit in the end.
    left_out = queue.remove(posed.lineages.size)
    queue.insert(0, left_out)
    for edit haunt in queue { haunt.scale *= 0.9997 }
    freedom = min(freedom + 0.1, 1)
  }
}

// The animals that have a place so far, and their figures at each age's height.
data Posed { lineages: List<Lineage> = [], figures: List<(Age, Figure)> = [] }

const places_to_try = 300

// Each try has another temper. Later ones move the animal further, up to `freedom` of the way to
// some other place.
fn Posed.find_a_place(
  edit self,
  pasture: Pasture,
  gathered: Haunt,
  freedom: F32,
  edit luck: Luck,
) -> Bool {
  others = @lineages.map(other => other.haunt)
  for k in 0..places_to_try {
    feet = gathered.feet.mix(place_on_the_ground(edit luck), freedom * F32(k) / places_to_try)
    tried = Lineage.at(Haunt { ..gathered, feet }, edit luck)
    if suits(pasture, tried, others) and @admit(tried) { return true }
  }

  false
}

fn suits(pasture: Pasture, tried: Lineage, others: [Haunt]) -> Bool {
  pasture.has_room_for(tried.haunt, others)
    and tried.haunt.newest >= pasture.soonest_debut(tried.haunt, others).newest
    and not (tried.figure_at(ages.newest) is some(goat) and pasture.is_river_hidden_by(goat))
}

// Adds an animal if, at every height, its head is in the opening and its figure is clear of the
// others. The oldest are tried first, since they're the largest.
fn Posed.admit(edit self, tried: Lineage) -> Bool {
  var figures = List<(Age, Figure)>()
  for age in reverse Age.all {
    figure = tried.figure_at(age.years) else continue
    if not figure.has_head_within(opening.clear_radius_at(age.width()))
        or @figures.any(((other_age, other)) => other_age == age and other.overlaps(figure)) {
      return false
    }

    figures.push((age, figure))
  }

  @lineages.push(tried)
  @figures += figures
  true
}
