// A place on the wall where every generation painted an animal, and the room that it takes.
import shading { Vec2, vec2 }
import ./patch { Patch }

// Its animals were painted as far forward as `newest`, since later painters needed some of the room
// for their huts and fields. `horns` scales the animal's horns.
pub data Haunt { feet: Vec2, scale: F32, horns: F32, newest: u16 }

// How far an animal wanders from its haunt, each way.
pub const wandering = vec2(0.045, 0.015)

// How far an animal gets to each side of its feet and above them, in an Anatomy's units.
data Extent { reach: F32, height: F32 }

// With the margin, each just holds any pose with the longest horns, which lineage.tests checks. An
// animal is tallest with its head up, and reaches furthest as it grazes and its horns tip forward.
const goat = Extent { reach: 70, height: 116 }
const deer = Extent { reach: 118, height: 157 }

// A hoof can reach this many units below the ground, and the other sides get as many.
const margin = 5

// Roughly where an animal's body is, before it wanders.
pub fn Haunt.body(self) -> Patch { Patch.above(@feet, @scale * 62 + 0.015, @scale * 88) }

// All that an animal can cover while the village stands, as it turns from a goat into a deer.
pub fn Haunt.room(self) -> Patch { @room_for(deer) }

// All that it can cover by lamplight.
pub fn Haunt.goats_room(self) -> Patch { @room_for(goat) }

fn Haunt.room_for(self, animal: Extent) -> Patch {
  Patch.above(@feet, @scale * animal.reach, @scale * animal.height)
    .grown_by(wandering + @scale * margin)
}
