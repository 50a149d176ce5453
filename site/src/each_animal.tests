// At every height, in every valley, each animal can be made out by itself.
import ./ages { Age }
import ./animal { head_and_body, is_coat, is_dab }
import ./herds { animals_at }
import ./opening
import ./wall { Mark, Wall, extent_of, find_all, lies_on }

// Whether a corner of any of these marks lies on one of the others.
fn reaches_into(herd: Wall, marks: [Mark], others: [Mark]) -> Bool {
  extent = extent_of(herd, marks)
  others.filter(other => extent_of(herd, [other]).overlaps(extent)).any(other => {
    marks.filter(mark => extent_of(herd, [mark]).overlaps(extent_of(herd, [other]))).any(mark => {
      herd.corners[mark.first..mark.end].any(corner => lies_on(herd, other, corner.at))
    })
  })
}

// The ages at whose heights one animal's head or body lies on another's.
fn ages_with_fused_animals(herd: Wall, has_hair: Bool = true) -> List<Age> {
  Age.all[..5].filter(age => {
    bodies = animals_at(herd, age.years)
      .map(animal => head_and_body(animal).filter(mark => has_hair or not is_dab(mark)))
    bodies.any(body => bodies.any(other => other != body and reaches_into(herd, body, other)))
  })
}

test "no two horses share a head, and no two mammoths make a lump" {
  herd = herds.painted_alone(u32(each(31, 37, 199, 363, 749, 799)))
  expect ages_with_fused_animals(herd) == []
}

// The ages from the deer's on at whose heights the iris's fringe reaches a head, which is the front
// third of a coat.
fn ages_with_hidden_heads(herd: Wall) -> List<Age> {
  Age.all[1..5].filter(age => {
    find_all(herd.showing(i32(age.years)), is_coat).any(coat => {
      head = herd.corners[coat.end - (coat.end - coat.first) / 3..coat.end]
      head.any(corner => corner.at.length() > opening.radius_at(age.width()) - 0.03)
    })
  })
}

test "the iris beheads no deer" {
  herd = herds.painted_alone(u32(each(115, 137, 363)))
  expect ages_with_hidden_heads(herd) == []
}

fn check_each_animal_shows(seed: u32) {
  herd = herds.painted_alone(seed)
  expect (seed, ages_with_fused_animals(herd), ages_with_hidden_heads(herd)) == (seed, [], [])
}

test "in valleys 2 to 999, each animal can be made out by itself at every height" {
  set_time_limit(5m)
  for seed in 2..=999 { check_each_animal_shows(u32(seed)) }
}

test "in any valley but the first, each animal can be made out by itself at every height" (
  seed: u32,
) {
  if seed != 1 { check_each_animal_shows(seed) }
}

// Its herd was placed by hand, and one mammoth's long hair is allowed to touch another.
test "in valley 1, no two coats or outlines meet at any height, and every head shows" {
  herd = herds.painted_alone(1)
  expect ages_with_fused_animals(herd, has_hair: false) == []
  expect ages_with_fused_animals(herd) == [:mammoths] and ages_with_hidden_heads(herd) == []
}
