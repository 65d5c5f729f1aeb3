// Which knots are joined to which. Nothing here knows where a knot is.
part proofs/strands

// A knot's position in its web's list.
pub type KnotId = Size

pub data Strand { from: KnotId, to: KnotId }

pub fn Strand.touches(self, knot: KnotId) -> Bool { @from == knot or @to == knot }

pub fn Strand.joins(self, a: KnotId, b: KnotId) -> Bool {
  (@from == a and @to == b) or (@from == b and @to == a)
}

pub spec data Walk { knots: [KnotId] }

// Whether a walk starts at one of `starts`, keeps to the strands, and stops at `end`.
pub spec fn leads(strands: [Strand], starts: [KnotId], end: KnotId, walk: Walk) -> Bool {
  knots = walk.knots
  knots.size > 0
    and starts.has(knots[0])
    and knots[knots.size - 1] == end
    and every i in 1..knots.size {
      any strand in strands { strand.joins(knots[i - 1], knots[i]) }
    }
}

// This is what "connected" means in all of the game's claims.
pub spec fn is_connected(strands: [Strand], starts: [KnotId], end: KnotId) -> Bool {
  any walk: Walk { leads(strands, starts, end, walk) }
}

// Finds the knots that are connected to `starts`, and how many strands away each one is.
pub fn hops_from(strands: [Strand], starts: [KnotId]) -> Map<KnotId, Size> {
  claim every knot: KnotId { result.has(knot) == is_connected(strands, starts, knot) } by {
    finds_just_the_connected(strands, starts, result, knot)
  }

  claim leads_back(strands, starts, result) and is_closed(strands, result)

  var hops = Map<KnotId, Size>()
  for start in starts { hops[start] = 0 }

  loop {
    invariant leads_back(strands, starts, hops)
    invariant every start in starts { hops.has(start) }

    if not sweep(strands, starts, edit hops) { return hops }
  }
}

// Looks along each strand for a shorter way to one of its ends, and returns whether it found any.
fn sweep(strands: [Strand], starts: [KnotId], edit hops: Map<KnotId, Size>) -> Bool {
  proved require leads_back(strands, starts, hops)
  claim leads_back(strands, starts, hops)
  claim every knot, _ in old hops { hops.has(knot) }
  claim result or is_closed(strands, hops)

  var has_changed = false
  for strand in strands {
    invariant leads_back(strands, starts, hops)

    if shorten(edit hops, strand.from, strand.to) or shorten(edit hops, strand.to, strand.from) {
      has_changed = true
    }
  }

  has_changed
}

fn shorten(edit hops: Map<KnotId, Size>, near: KnotId, far: KnotId) -> Bool {
  to_near = hops.get(near) else return false
  if hops.get(far) is some(to_far) and to_far <= to_near + 1 { return false }
  hops[far] = to_near + 1
  true
}

// Sorts the strands into those that hang from one of `anchors`, and those that are loose.
pub fn held_and_loose(strands: [Strand], anchors: [KnotId]) -> (List<Strand>, List<Strand>) {
  claim result.0 == strands.filter(strand => is_connected(strands, anchors, strand.from))
  claim result.1 == strands.filter(strand => not is_connected(strands, anchors, strand.from))

  claim result.0.size + result.1.size == strands.size
  claim every strand in result.0 { strands.has(strand) }

  // Nothing that's held was relying on a loose strand.
  claim every strand in result.0 { is_connected(result.0, anchors, strand.from) }

  hops = hops_from(strands, anchors)
  held = strands.filter(strand => hops.has(strand.from))
  prove leads_back(held, anchors, hops)
  prove every strand in held { is_connected(held, anchors, strand.from) } by {
    found_is_connected(held, anchors, hops, strand.from)
  }

  (held, strands.filter(strand => not hops.has(strand.from)))
}

// The knots on a shortest way from `start` to `end`, with both of those.
pub fn route(strands: [Strand], start: KnotId, end: KnotId) -> List<KnotId>? {
  claim (result is not none) == is_connected(strands, [end], start)
  claim if result is some(knots) { leads(strands, [start], end, Walk { knots }) }

  hops = hops_from(strands, [end])
  var here = start, knots: List<KnotId> = [start]
  for left in reverse 0..(try hops.get(start)) {
    here = neighbors(strands, here).first_where(knot => hops.get(knot) == left)
      else panic("a knot that was found has a neighbor that's one hop nearer")
    knots.push(here)
  }

  knots
}

fn neighbors(strands: [Strand], knot: KnotId) -> List<KnotId> {
  claim every other in result {
    any strand in strands { strand.joins(knot, other) }
  }

  strands
    .filter(strand => strand.touches(knot))
    .map(strand => if strand.from == knot { strand.to } else { strand.from })
}
