// What grows in the valley. Each plant has its own span, so the forest thickens tree by tree as the
// eye looks back, and then thins into grassland, which withers before the ice.
import shading { Vec2, direction, mix, noise, sin, vec2 }
import ./haunts { Haunt }
import ./luck { Luck }
import ./spans { Span }
import ./valley { Valley, horizon }
import ./village { Village }
import ./wall { Brush, Pigment, Wall }

data Tree { foot: Vec2, height: F32, is_pine: Bool, span: Span }

pub fn paint_forest(
  edit wall: Wall,
  valley: Valley,
  village: Village,
  herd: [Haunt],
  edit luck: Luck,
) {
  for tree in plant_forest(valley, village, herd, edit luck) {
    if tree.is_pine {
      paint_pine(edit wall, tree, edit luck)
    } else {
      paint_oak(edit wall, tree, edit luck)
    }
  }
}

// The trees come sorted from the farthest to the nearest.
fn plant_forest(valley: Valley, village: Village, herd: [Haunt], edit luck: Luck) -> List<Tree> {
  var trees = List<Tree>()
  for _ in 0..1500 {
    foot = vec2(luck.between(-1, 1), luck.between(horizon - 0.05, 0.98))
    height = (0.16 + foot.y * 0.15) * luck.between(0.8, 1.3)
    crown = foot - vec2(0, height * 0.6)
    is_crowded = trees.any(tree => (tree.foot - foot).length() < height * 0.4)
    if is_crowded
        or is_in_river(valley, foot)
        or is_in_river(valley, crown)
        or hides_an_animal(herd, crown) {
      continue
    }

    // Pines stand the cold, so they're there long before the oaks. The herders spared a few,
    // across the river.
    is_pine = luck.chance(if foot.y < 0 { 0.85 } else { 0.25 })
    is_spared = foot.y < horizon and foot.x * village.hearth.x < 0 and luck.chance(0.7)
    felled = if (foot - village.hearth).length() < 0.36 { 5200 } else { 3500 }
    newest = if is_spared { luck.whole(2000, 3000) } else { luck.whole(felled, 7500) }
    oldest = if is_pine { luck.whole(11_000, 14_000) } else { luck.whole(10_000, 12_000) }
    trees.push(Tree { foot, height, is_pine, span: Span(newest, oldest, 350) })
  }

  trees.sorted_by(tree => tree.foot.y)
}

fn is_in_river(valley: Valley, at: Vec2) -> Bool {
  [5000, 7000, 9000, 11_000].any(years => valley.distance_to_river(at, F32(years)) < 0.035)
}

fn hides_an_animal(herd: [Haunt], crown: Vec2) -> Bool {
  herd.any(
    haunt => (crown - haunt.feet + vec2(0, haunt.scale * 68)).length() < haunt.scale * 68 + 0.015
  )
}

fn paint_pine(edit wall: Wall, tree: Tree, edit luck: Luck) {
  top = tree.foot + vec2(luck.between(-0.06, 0.06), -1) * tree.height
  wall.stroke(Brush(:charcoal, tree.span), [tree.foot, top], [tree.height * 0.035, 0.003])
  for k in 0..22 {
    down = F32(k) / 22
    root = top.mix(tree.foot, down * 0.72)
    side = (F32(k % 2) * 0.6 - 0.3) * (0.16 + down) * luck.between(0.8, 1.15)
    brush = Brush(if k % 3 == 0 { :charcoal } else { :malachite }, tree.span, opacity: 1.2)
    wall.dab(brush, root, root + vec2(side, 0.16) * tree.height, tree.height * 0.045)
  }
}

const leaf_pigments: [Pigment; 7] = [
  :green_earth, :malachite, :green_earth, :malachite, :green_earth, :malachite, :yellow_ochre,
]

// The leaves are the prints of a fingertip.
fn paint_oak(edit wall: Wall, tree: Tree, edit luck: Luck) {
  (crown, fork) = (tree.foot - vec2(0, tree.height * 0.68), tree.foot - vec2(0, tree.height * 0.36))
  wall.dot(Brush(:green_earth, tree.span, softness: 0.7), crown, tree.height * 0.44)
  for k in -1..=1 {
    tip = crown + vec2(F32(k) * tree.height * 0.2, 0) + luck.within(0.012)
    wall.stroke(
      Brush(:umber, tree.span, opacity: 1.4),
      [tree.foot, fork, tip],
      [tree.height * 0.06, 0.003],
    )
  }

  for k in 0..56 {
    leaf = crown + luck.within(tree.height * 0.34) * vec2(1.1, 0.85)
    wall.dot(Brush(leaf_pigments[k % 7], tree.span), leaf, tree.height * luck.between(0.045, 0.065))
  }

  // A wavy line around the crown keeps the tree's shape when it only shows faintly.
  rim = List.filled_by(17, k => {
    reach = tree.height * (0.35 + F32(k % 2) * 0.06)
    crown + direction(2 + F32(k) * 0.34) * vec2(1.1, 0.88) * reach
  })

  wall.line(Brush(:malachite, tree.span, opacity: 1.6), rim, tree.height * 0.03)
}

// The ground is tinted with puffs of blown pigment.
pub fn paint_ground(edit wall: Wall, edit luck: Luck) {
  for _ in 0..45 {
    at = vec2(luck.between(-1, 1), luck.between(horizon + 0.05, 1))
    (left, right) = (at - vec2(0.35, 0), at + vec2(0.35, 0))
    span = Span(luck.whole(2000, 8000), luck.whole(11_000, 22_000), 600)
    wall.dab(Brush(:green_earth, span, opacity: 0.4, softness: 1), left, right, 0.12)
  }
}

// Grass grows along the crests of the rolling ground, and the wind lays it over in waves.
pub fn paint_grass(edit wall: Wall, valley: Valley, edit luck: Luck) {
  for k in 0..1100 {
    (x, row) = (luck.between(-1.05, 1.05), F32(k % 11))
    swell = sin(x * 3.5 + row * 2.1 + valley.terrain) * (0.015 + row * 0.004)
    foot = vec2(x, mix(horizon + 0.03, 0.98, (row / 10).pow(1.35)) + swell) + luck.within(0.008)
    newest = if luck.chance(0.09) { luck.whole(2000, 3400) } else { luck.whole(10_000, 14_500) }
    oldest = luck.whole(16_500, 22_000) + (foot.y * 2500).to_int_clamped(-500, 3000)
    paint_tuft(edit wall, foot, Span(newest, oldest, 250), edit luck)
  }
}

const grass_pigments: [Pigment; 4] = [:green_earth, :umber, :green_earth, :yellow_ochre]

fn paint_tuft(edit wall: Wall, foot: Vec2, span: Span, edit luck: Luck) {
  (height, wind) = (0.045 + foot.y * 0.065, noise(foot * 3) * 0.9)
  for k, pigment in grass_pigments {
    tip = foot + vec2(wind + F32(k - 2) * 0.25, -1) * (height * luck.between(0.6, 1.1))
    wall.dab(Brush(pigment, span), foot, tip, 0.0035 + foot.y * 0.002)
    if luck.chance(0.07) { wall.dot(Brush(:kaolin, span), tip, height * 0.11) }
  }
}
