// Why the search finds all of the knots that are connected, and no others.
part of strands

// Each knot that was found is a start, or is next to a knot that's nearer to one.
pub spec fn leads_back(strands: [Strand], starts: [KnotId], hops: Map<KnotId, Size>) -> Bool {
  every knot, count in hops {
    starts.has(knot) or any strand in strands { steps_back(strand, hops, knot, count) }
  }
}

spec fn steps_back(strand: Strand, hops: Map<KnotId, Size>, knot: KnotId, count: Size) -> Bool {
  (strand.to == knot and (hops.get(strand.from) else count) < count)
    or (strand.from == knot and (hops.get(strand.to) else count) < count)
}

// No strand leads out of the knots that were found.
spec fn is_closed(strands: [Strand], hops: Map<KnotId, Size>) -> Bool {
  every strand in strands { hops.has(strand.from) == hops.has(strand.to) }
}

pub proof fn start_is_connected(strands: [Strand], starts: [KnotId], knot: KnotId) {
  require starts.has(knot)
  claim is_connected(strands, starts, knot)

  prove leads(strands, starts, knot, Walk { knots: [knot] })
}

proof fn next_is_connected(strands: [Strand], starts: [KnotId], near: KnotId, far: KnotId) {
  require is_connected(strands, starts, near)
  require any strand in strands { strand.joins(near, far) }
  claim is_connected(strands, starts, far)

  prove every walk: Walk {
    if leads(strands, starts, near, walk) { is_connected(strands, starts, far) }
  } by {
    prove leads(strands, starts, far, Walk { knots: walk.knots + [far] })
  }
}

proof fn found_is_connected(
  strands: [Strand],
  starts: [KnotId],
  hops: Map<KnotId, Size>,
  knot: KnotId,
) {
  require leads_back(strands, starts, hops) and hops.has(knot)
  claim is_connected(strands, starts, knot)
  decreases hops.get(knot) else 0

  count = hops.get(knot) else 0
  if strands.first_where(strand => steps_back(strand, hops, knot, count)) is some(back) {
    near = if back.to == knot { back.from } else { back.to }
    found_is_connected(strands, starts, hops, near)
    next_is_connected(strands, starts, near, knot)
  } else {
    start_is_connected(strands, starts, knot)
  }
}

proof fn walk_is_found(
  strands: [Strand],
  starts: [KnotId],
  hops: Map<KnotId, Size>,
  end: KnotId,
  walk: Walk,
  at: Int,
) {
  require is_closed(strands, hops) and every start in starts { hops.has(start) }
  require leads(strands, starts, end, walk) and 0 <= at < walk.knots.size
  claim hops.has(walk.knots[at])

  if at > 0 { walk_is_found(strands, starts, hops, end, walk, at - 1) }
}

proof fn finds_just_the_connected(
  strands: [Strand],
  starts: [KnotId],
  hops: Map<KnotId, Size>,
  knot: KnotId,
) {
  require leads_back(strands, starts, hops) and is_closed(strands, hops)
  require every start in starts { hops.has(start) }
  claim hops.has(knot) == is_connected(strands, starts, knot)

  if hops.has(knot) { found_is_connected(strands, starts, hops, knot) }
  prove every walk: Walk {
    if leads(strands, starts, knot, walk) { hops.has(knot) }
  } by {
    walk_is_found(strands, starts, hops, knot, walk, walk.knots.size - 1)
  }
}

// Whatever is connected to one knot of a walk is connected to all of them.
pub proof fn walk_is_one_piece(
  strands: [Strand],
  starts: [KnotId],
  from: KnotId,
  to: KnotId,
  walk: Walk,
  at: Int,
) {
  require leads(strands, [from], to, walk) and 0 <= at < walk.knots.size
  claim is_connected(strands, starts, walk.knots[at]) == is_connected(strands, starts, from)

  if at > 0 {
    (near, far) = (walk.knots[at - 1], walk.knots[at])
    walk_is_one_piece(strands, starts, from, to, walk, at - 1)
    if is_connected(strands, starts, near) { next_is_connected(strands, starts, near, far) }

    // A strand can be walked either way.
    if is_connected(strands, starts, far) { next_is_connected(strands, starts, far, near) }
  }
}

proof fn is_one_piece(strands: [Strand], starts: [KnotId], from: KnotId, to: KnotId) {
  require is_connected(strands, [from], to)
  claim is_connected(strands, starts, to) == is_connected(strands, starts, from)

  prove every walk: Walk {
    if leads(strands, [from], to, walk) {
      is_connected(strands, starts, to) == is_connected(strands, starts, from)
    }
  } by {
    walk_is_one_piece(strands, starts, from, to, walk, walk.knots.size - 1)
  }
}

// There's a way to a knot of `home`'s piece from just the knots of that piece.
pub proof fn way_within_piece(strands: [Strand], home: KnotId, from: KnotId, to: KnotId) {
  require is_connected(strands, [home], to)
  claim is_connected(strands, [from], to) == is_connected(strands, [home], from)

  if is_connected(strands, [from], to) { is_one_piece(strands, [home], from, to) }
  if is_connected(strands, [home], from) {
    start_is_connected(strands, [from], from)

    // So there's a way back to `home`,
    is_one_piece(strands, [from], home, from)

    // and on from there to `to`.
    is_one_piece(strands, [from], home, to)
  }
}

pub proof fn strand_is_one_piece(strands: [Strand], starts: [KnotId], strand: Strand) {
  require strands.has(strand)
  claim is_connected(strands, starts, strand.from) == is_connected(strands, starts, strand.to)

  // A strand can be walked either way.
  (from, to) = (strand.from, strand.to)
  if is_connected(strands, starts, from) { next_is_connected(strands, starts, from, to) }
  if is_connected(strands, starts, to) { next_is_connected(strands, starts, to, from) }
}

proof fn spreads_along_walk(
  strands: [Strand],
  starts: [KnotId],
  holds: fn(KnotId) -> Bool,
  end: KnotId,
  walk: Walk,
  at: Int,
) {
  require every start in starts { holds(start) }
  require every strand in strands { holds(strand.from) == holds(strand.to) }
  require leads(strands, starts, end, walk) and 0 <= at < walk.knots.size
  claim holds(walk.knots[at])

  if at > 0 {
    spreads_along_walk(strands, starts, holds, end, walk, at - 1)
  }
}

// What holds at the starts, and is the same at both ends of each strand, holds wherever they lead.
pub proof fn spreads(strands: [Strand], starts: [KnotId], holds: fn(KnotId) -> Bool, knot: KnotId) {
  require every start in starts { holds(start) }
  require every strand in strands { holds(strand.from) == holds(strand.to) }
  require is_connected(strands, starts, knot)
  claim holds(knot)

  prove every walk: Walk {
    if leads(strands, starts, knot, walk) { holds(knot) }
  } by {
    spreads_along_walk(strands, starts, holds, knot, walk, walk.knots.size - 1)
  }
}

// What's connected to an anchor doesn't miss the strands that fall.
pub proof fn outlasts_fall(
  strands: [Strand],
  held: [Strand],
  anchors: [KnotId],
  home: KnotId,
  knot: KnotId,
) {
  require held == strands.filter(strand => is_connected(strands, anchors, strand.from))
  require anchors.has(home) and is_connected(strands, [home], knot)
  claim is_connected(held, [home], knot)

  // Each knot on the way from `home` has an anchor, so each strand on that way is held.
  start_is_connected(strands, anchors, home)
  start_is_connected(held, [home], home)
  prove every strand in strands {
    (is_connected(strands, anchors, strand.from) and is_connected(held, [home], strand.from))
      == (is_connected(strands, anchors, strand.to) and is_connected(held, [home], strand.to))
  } by {
    strand_is_one_piece(strands, anchors, strand)
    if is_connected(strands, anchors, strand.from) { strand_is_one_piece(held, [home], strand) }
  }

  spreads(
    strands,
    [home],
    it => is_connected(strands, anchors, it) and is_connected(held, [home], it),
    knot,
  )
}

// The way back from a knot only gets nearer, so it needs no strand that's as far out as that knot.
pub proof fn needs_nothing_further(
  strands: [Strand],
  kept: [Strand],
  starts: [KnotId],
  hops: Map<KnotId, Size>,
  limit: Size,
  knot: KnotId,
) {
  require leads_back(strands, starts, hops) and hops.has(knot) and (hops.get(knot) else 0) <= limit
  require every strand in strands {
    kept.has(strand)
      or ((hops.get(strand.from) else limit) >= limit and (hops.get(strand.to) else limit) >= limit)
  }

  claim is_connected(kept, starts, knot)
  decreases hops.get(knot) else 0

  count = hops.get(knot) else 0
  if strands.first_where(strand => steps_back(strand, hops, knot, count)) is some(back) {
    near = if back.to == knot { back.from } else { back.to }
    needs_nothing_further(strands, kept, starts, hops, limit, near)
    strand_is_one_piece(kept, starts, back)
  } else {
    start_is_connected(kept, starts, knot)
  }
}
