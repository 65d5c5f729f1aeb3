fn strands_of(pairs: [(KnotId, KnotId)]) -> List<Strand> {
  pairs.map(((from, to)) => Strand { from, to })
}

test "a route takes the short way round, whichever way the strands were spun" {
  ring = strands_of([(0, 1), (1, 2), (2, 3), (3, 4), (4, 0), (7, 8)])
  expect route(ring, 0, 3) == some([0, 4, 3])
  expect route(ring, 2, 2) == some([2])
  expect route(ring, 0, 8) is none
}

test "a piece is held by any anchor, and a ring can't hold itself up" {
  (held, loose) = held_and_loose(strands_of([(1, 0), (2, 3), (3, 4), (4, 2), (5, 6)]), [0, 6])
  expect held == strands_of([(1, 0), (5, 6)])
  expect loose == strands_of([(2, 3), (3, 4), (4, 2)])
}

type FewKnots = Int where 0 <= it <= 7

test "a route keeps to the strands" (pairs: List<(FewKnots, FewKnots)>, end: FewKnots) {
  strands = pairs.map(((from, to)) => Strand { from, to })
  found = route(strands, 0, end)
  expect (found is not none) == hops_from(strands, [0]).has(end)
  knots = found else return
  expect knots.first() == 0 and knots.last() == end
  for i in 1..knots.size {
    expect strands.any(strand => strand.joins(knots[i - 1], knots[i]))
  }
}
