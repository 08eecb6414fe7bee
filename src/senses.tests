// The rulebook takes a view's word for what's nearest, and a robot that sees nothing can forfeit.
test "a view finds the nearest of each thing, and never the robot's own square" (
  placed: List<(Offset, Sighting)>,
) {
  view = View(offset => placed.first_where(((at, _)) => at == offset)?.1 else Sighting {})
  for thing in Thing.all {
    var nearest: Offset? = none, fewest = 5
    for south in -2..=2 {
      for east in -2..=2 {
        steps = east.abs() + south.abs()
        if 0 < steps < fewest and view.at(Offset { east, south }).is_a(thing) {
          (nearest, fewest) = (Offset { east, south }, steps)
        }
      }
    }

    expect view.nearest(thing) == nearest
  }
}
