// Places in the thick of the pigment, close around both hands.
pub fn places_around_hands() -> List<Vec2> {
  spots = List
    .filled_by(400, k => vec2(F32(k % 20) - 10, F32(k / 20) - 13) * 0.11)
    .filter(spot => 0.06 < distance_to_hand(spot) < 0.14)
  [parent, child].flat_map(
    hand => spots.map(
      spot => hand.palm + (spot * vec2(hand.thumb, 1)).rotate(direction(hand.tilt)) * hand.size
    )
  )
}
