import ./geometry { point, zero }
import ./web_helpers { bridge, lay, tie, tug }

// The knot at each end of each span, and how many strands it has.
fn outline(silk: Web) -> List<(KnotId, KnotId, Size)> {
  all_in(silk).map(span => (span.first_knot(), span.last_knot(), span.strands.size))
}

test "a thread is one span, until a junction divides it" {
  expect outline(Web(zero)).is_empty()
  var silk = bridge(20)
  whole = all_in(silk)[0]
  expect outline(silk) == [(0, 20, 20)]

  tie(edit silk, 20, 15, 6, bow: point(0.0, 20.0))
  expect outline(silk) == [(0, 15, 15), (15, 20, 5), (20, 15, 6)]
  expect whole.found_in(silk) is none
}

test "a torn thread is a span with a loose end, and its cut-off end isn't one" {
  var silk = bridge(20)
  whole = all_in(silk)[0]
  _ = silk.sway([tug(5, 3e6)], zero)
  expect outline(silk) == [(0, 4, 4)] and whole.found_in(silk) is none

  // This wins back the far end, which now begins with its loose end.
  tie(edit silk, perch, 20, 20)
  expect outline(silk) == [(0, 4, 4), (6, 20, 14), (0, 20, 20)]
}

test "a span is found again after a tear elsewhere, but not once it's cut off" {
  var silk = bridge(20)
  lay(edit silk, 20, point(400.0, 100.0))
  lay(edit silk, perch, point(0.0, 100.0))
  [_, far, near] = all_in(silk) else panic("there are three threads")
  _ = silk.sway([tug(5, 3e6)], zero)
  expect near.found_in(silk) == Span { start: near.start - 2, strands: near.strands }
  expect far.found_in(silk) is none
}

test "part of a span isn't one, and nor are two together" {
  var silk = bridge(20)
  lay(edit silk, 20, point(400.0, 100.0))
  (start, stop) = each((0, 19), (1, 20), (5, 6), (0, 25))
  expect not Span { start, strands: silk.strands[start..stop] }.is_in(silk)
}

test "stepping comes to every span and round again, even to two strands that are alike" {
  var silk = bridge(20), picked: Span? = none, starts = List<Size>()
  for _ in 0..2 { tie(edit silk, perch, 1, 1) }
  for _ in 0..5 {
    picked = next(silk, picked)
    starts.push(picked?.start else panic("there are spans"))
  }

  expect starts == [0, 1, 20, 21, 0] and next(Web(zero), none) is none
}

test "the nearest span is found within reach, and cut-off silk is passed over" {
  var silk = bridge(20)
  lay(edit silk, perch, point(400.0, 20.0))
  expect nearest(silk, point(300.0, 7.0), 10.0)?.start == 0
  expect nearest(silk, point(300.0, 8.0), 10.0)?.start == 20
  expect nearest(silk, point(300.0, -11.0), 10.0) is none

  _ = silk.sway([tug(5, 3e6)], zero)
  expect nearest(silk, point(300.0, 0.0), 20.0)?.start == 18
}

test "taking up a span drops what has no anchor and leaves the rest, just as it warned" {
  // A bridge has junctions at 5 and 8, which a second thread joins, and goes on to an anchor.
  var silk = bridge(20)
  tie(edit silk, perch, 5, 5)
  tie(edit silk, 5, 8, 4)
  expect outline(silk) == [(0, 5, 5), (5, 8, 3), (8, 20, 12), (0, 5, 5), (5, 8, 4)]

  // Each step is a span, and how many strands would fall and be cut off without it.
  steps = each(
    [(0, 0, 0), (2, 0, 19)][..],
    [(2, 0, 0), (0, 0, 0), (1, 7, 0)][..],
    [(1, 0, 0), (3, 0, 12), (0, 0, 0), (0, 0, 0)][..],
  )
  for (place, falling, cut_off) in steps {
    span = all_in(silk)[place]
    (warning, before) = (span.warning(silk.strands, silk.anchors), copy silk)
    expect (warning.falling.size, warning.cut_off.size) == (falling, cut_off)
    expect silk.take_up(span) == warning.falling and silk.knots == before.knots
    expect silk.strands == before.strands.filter(
      strand => not span.strands.has(strand) and not warning.falling.has(strand)
    )
    expect warning.cut_off.all(strand => not silk.is_reachable(strand.from))
  }
}

test "of two strands that are alike, taking up one leaves the other" {
  var silk = bridge(20)
  tie(edit silk, perch, 1, 1)
  expect silk.take_up(all_in(silk)[each(0, 2)]).is_empty()
  expect silk.strands.size == 20 and silk.is_reachable(20)
}

test "a span's near ring is the one that's fewest strands from the perch, or else the older" {
  // The junction at 15 is 15 strands from the perch, and is younger than the anchor at 20.
  (way_round, ring) = each((14, 20), (15, 20), (16, 15))
  var silk = Web(zero)
  _ = silk.spin(perch, List.filled(19, zero), :new_anchor(zero))
  tie(edit silk, perch, 20, way_round)
  tie(edit silk, 20, 15, 9)
  expect outline(silk) == [(0, 15, 15), (15, 20, 5), (0, 20, way_round), (20, 15, 9)]
  expect all_in(silk).map(span => silk.near_ring(span)) == [perch, ring, perch, ring]
}
