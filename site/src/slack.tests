import ./geometry { point, zero }
import ./span { all_in }
import ./web { perch }
import ./web_helpers { bridge, floor_at, tie, tug }

fn settle(edit silk: Web, steps: Int, wind: Point = zero) {
  for _ in 0..steps { expect silk.sway([], wind).snapped.is_empty() }
}

test "a span spares two strands, or one, so long as the rest stretch by no more than 2%" {
  // Ten strands reach 204.
  (count, gap, expected) = each(
    (30, 203.9, 2),
    (12, 203.9, 2),
    (12, 204.1, 1),
    (11, 203.9, 1),
    (11, 204.1, 0),
    (10, 203.9, 0),
    (10, 220.0, 0),
    (3, 0.0, 2),
    (2, 0.0, 1),
    (1, 0.0, 0),
  )
  var silk = Web(zero)
  bends = List.filled_by(count - 1, i => point(gap * F64(i + 1) / F64(count), 0.0))
  _ = silk.spin(perch, bends, :new_anchor(point(gap, 0.0)))
  expect spare(all_in(silk)[0], silk) == expected
  expect silk.tighten(all_in(silk)[0]).strands.size == count - expected
  expect silk.strands.size == count - expected and silk.is_reachable(count)
}

test "a span with a loose end has nothing to spare, however it lies" {
  var silk = bridge(40)
  _ = silk.sway([tug(20, 5e6)], zero)
  stub = all_in(silk)[0]
  expect stub.strands.size == 19 and has_loose_end(stub, silk) and spare(stub, silk) == 0
}

test "a span that's tightened rises a little each time, and keeps its curve" {
  var silk = bridge(30)
  settle(edit silk, 3000)
  for count in [28, 26, 24, 22] {
    lowest = silk.position(count / 2 + 1).y
    _ = silk.tighten(all_in(silk)[0])
    risen = silk.position(count / 2)
    expect 15.0 < lowest - risen.y < 45.0
    settle(edit silk, 1500)
    expect distance(silk.position(count / 2), risen) < 8.0
  }
}

type Count = Int where 12 <= it <= 48

test "however a span lies, tightening it moves and stretches nothing else" (
  count: Count,
  steps: u8,
  gust: (i8, i8),
  place: u8,
) {
  var silk = bridge(26, bounds: floor_at(150.0))
  tie(edit silk, perch, 13, count)
  settle(edit silk, Int(steps), wind: point(F64(gust.0), F64(gust.1)))

  var picked = all_in(silk)[Int(place) % 3]
  while spare(picked, silk) > 0 {
    (before, was) = (copy silk, copy picked)
    picked = silk.tighten(was)
    expect picked.is_in(silk) and picked.rest_of(silk.strands) == was.rest_of(before.strands)
    expect silk.reachable_rings() == [perch, 13, 26]
    for id, knot in before.knots {
      expect silk.knots[id] == knot or (knot.role == :bend and was.knots().has(id))
    }

    for strand in picked.strands {
      expect distance(silk.position(strand.from), silk.position(strand.to)) < 20.401
    }
  }
}
