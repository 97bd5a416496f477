// The proofs take a mean direction as given, so these tests are all that check it.

type Offset = Int where -80 * degree <= it <= 80 * degree

test "a mean lies among the bearings that it's made from" (center: Bearing, others: List<Offset>) {
  offsets = others + [0]
  found = rotation(center, mean(offsets.map(offset => bearing(center + offset))))

  expect offsets.any(offset => offset <= found) and offsets.any(offset => offset >= found)
}

test "bearings that balance about a direction average to it" (
  center: Bearing,
  offsets: List<Offset>,
) {
  var bearings: List<Bearing> = [center]
  for offset in offsets {
    bearings = [bearing(center - offset)] + bearings + [bearing(center + offset)]
  }

  expect mean(bearings) == center
}
