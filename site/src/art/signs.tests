import ../rules/spot { Spot }

test "three tags cover neither each other nor her, however they crowd and even on a phone" (
  corner: Spot,
  offsets: [(u8, u8); 3],
  is_on_a_phone: Bool,
) {
  half = at(70, 12) * (if is_on_a_phone { 2.0 } else { 1.0 })
  var taken: List<Area> = [Area { center: stage.point_of(corner), half: at(45, 38) }]
  for (right, forward) in offsets {
    wanted = Area { center: stage.point_of(corner.moved(right, forward / 4)) - at(0, 8), half }
    placed = wanted.clear_of(taken)
    expect half.y <= placed.center.y <= stage.height - half.y
    expect placed == wanted or taken.any(other => other.overlaps(wanted))
    for other in taken {
      gap = placed.center - other.center
      expect gap.x.abs() >= half.x + other.half.x or gap.y.abs() >= half.y + other.half.y
    }

    taken.push(placed)
  }
}
