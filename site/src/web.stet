// The web, and the rules that it keeps however it's changed.
//
// A *ring* is an anchor or a junction, whether or not it's cut off. A knot is *reachable* if silk
// connects it to the perch, and only those rings are drawn, walked to and cast from.
import ./geometry { Bounds, Point, distance, nearest_on }
import ./slack
import ./span { Span, is_a_chain, rest_has_the_others, tightening_cuts_nothing_off }
import ./springs { Knot, Load, tension }
import ./strands {
  KnotId, Strand, held_and_loose, hops_from, is_connected, leads_back, needs_nothing_further,
  outlasts_fall,
}

pub const perch: KnotId = 0

// Silk reaches this when it has stretched by 12%. It's the weight of 480 strands.
pub const tension_limit = 72_000.0

pub fn is_overloaded(knots: [Knot], strand: Strand) -> Bool {
  tension(knots, strand) > tension_limit
}

// The claims about snapping go by `is_overloaded`, so this pins it down. A strand is 20 at rest.
pub proof fn snaps_at_twelve_percent(knots: [Knot], strand: Strand) {
  require strand.from < knots.size and strand.to < knots.size

  spec span = distance(knots[strand.from].position, knots[strand.to].position)
  claim if span >= 22.401 { is_overloaded(knots, strand) }
  claim if span <= 22.399 { not is_overloaded(knots, strand) }
}

pub type Web {
  // A knot stays in this list after it has fallen, so that the others keep their ids.
  pub readonly knots: List<Knot>,
  pub readonly strands: List<Strand>,
  pub readonly anchors: List<KnotId>,
  pub readonly bounds: Bounds,
  hops_from_perch: Map<KnotId, Size>,
  // Each knot that has been made a ring. Ids don't give this order, as a junction is an old bend.
  oldest_first: List<KnotId> = [perch],
}
  // The edges stop the web. They aren't anchors, so they have no say in what falls.
  claim every knot in @knots { not @bounds.excludes(knot.position) }
  claim every method { identical(@bounds, old @bounds) }
  // No strand is past the limit.
  claim every strand in @strands { not is_overloaded(@knots, strand) }
  // Nothing hangs in the air.
  claim every strand in @strands { is_connected(@strands, @anchors, strand.from) }
  claim every knot: KnotId {
    @hops_from_perch.has(knot) == is_connected(@strands, [perch], knot)
  }
  claim leads_back(@strands, [perch], @hops_from_perch)
  claim every ring in @oldest_first { ring < @knots.size and @knots[ring].role != :bend }
  claim every strand in @strands { strand.from < @knots.size and strand.to < @knots.size }
  // The knots that hold the web up are just those that the springs keep still.
  claim every id, knot in @knots { (knot.role == :anchor) == @anchors.has(id) }
  claim @anchors.has(perch) and every anchor in @anchors { anchor < @knots.size }
  // An anchor never moves, and never comes loose.
  claim every method { keeps_anchors(old self, self) }

pub spec fn keeps_anchors(before: Web, after: Web) -> Bool {
  every anchor in before.anchors {
    after.anchors.has(anchor) and identical(after.knots[anchor], before.knots[anchor])
  }
}

pub data Damage { snapped: List<Strand> = [], fallen: List<Strand> = [] }

// What a thread's far end is tied to. A new anchor is on any wood that has no ring to share. An old
// knot is on the silk that the tip touched, or is the ring that it shares, which may be an anchor.
pub type Hold = new_anchor(Point) | old_knot(KnotId)

pub fn Web.new(perch_position: Point, bounds: Bounds = geometry.everywhere) -> Web {
  require not bounds.excludes(perch_position)
  claim result.strands.is_empty() and result.anchors == [perch]
  claim identical(result.position(perch), perch_position) and identical(result.bounds, bounds)

  Web {
    knots: [Knot { position: perch_position, role: :anchor }],
    strands: [],
    anchors: [perch],
    bounds,
    hops_from_perch: hops_from([], [perch]),
  }
}

pub fn Web.position(self, knot: KnotId) -> Point { @knots[knot].position }

pub fn Web.is_bend(self, knot: KnotId) -> Bool { @knots[knot].role == :bend }

pub fn Web.is_reachable(self, knot: KnotId) -> Bool {
  claim result == is_connected(@strands, [perch], knot)

  @hops_from_perch.has(knot)
}

pub fn Web.has_silk_at(self, knot: KnotId) -> Bool {
  claim result == any strand in @strands { strand.from == knot or strand.to == knot }

  @strands.any(strand => strand.touches(knot))
}

pub fn Web.has_cut_off_silk(self) -> Bool { @strands.any(strand => not @is_reachable(strand.from)) }

pub spec fn Web.is_reachable_ring(self, knot: KnotId) -> Bool {
  knot < @knots.size and @knots[knot].role != :bend and is_connected(@strands, [perch], knot)
}

// These are in the order of their knots, which is thread by thread, from each one's start to its
// end. That isn't their age: a junction comes before the older ring at the end of its thread.
pub fn Web.reachable_rings(self) -> List<KnotId> {
  claim every knot in result { @is_reachable_ring(knot) }
  claim every id, knot in @knots {
    if knot.role != :bend and @is_reachable(id) { result.has(id) }
  }

  var found = List<KnotId>()
  for id, knot in @knots {
    if knot.role != :bend and @is_reachable(id) { found.push(id) }
  }

  found
}

// How near a strand is to snapping, from 0 to 1.
pub fn Web.strain(self, strand: Strand) -> F64 { tension(@knots, strand) / tension_limit }

// The strand that's nearest to `spot`, if any is within `reach` of it.
pub fn Web.strand_near(self, spot: Point, reach: F64) -> Strand? {
  @strand_near_where(spot, reach, _ => true)
}

pub fn Web.strand_near_where(
  self,
  spot: Point,
  reach: F64,
  is_wanted: pure fn(Strand) -> Bool,
) -> Strand? {
  claim if result is some(strand) { @strands.has(strand) }

  var nearest: Strand? = none, least_gap = reach
  for strand in @strands {
    // Strands are short, so most can be ruled out by one end.
    if (@knots[strand.from].position.x - spot.x).abs() > reach + 2.0 * springs.strand_length {
      continue
    }

    gap = @gap(strand, spot)
    if gap <= least_gap and is_wanted(strand) {
      nearest = strand
      least_gap = gap
    }
  }

  nearest
}

fn Web.gap(self, strand: Strand, spot: Point) -> F64 {
  distance(spot, nearest_on(@position(strand.from), @position(strand.to), spot))
}

pub fn Web.nearer_end(self, strand: Strand, spot: Point) -> KnotId {
  is_from_nearer = distance(@position(strand.from), spot) <= distance(@position(strand.to), spot)
  if is_from_nearer { strand.from } else { strand.to }
}

// Adds a thread that runs from `origin`, through a new knot at each of `bends`, to `hold`. A
// bend that would be past an edge lies along it.
pub fn Web.spin(edit self, origin: KnotId, bends: [Point], hold: Hold) -> Damage {
  proved require @is_reachable(origin)
  proved require if hold is :old_knot(knot) { @has_silk_at(knot) }
  proved require if hold is :new_anchor(spot) { not @bounds.excludes(spot) }
  claim @strands.size + result.snapped.size + result.fallen.size
    == old @strands.size + bends.size + 1

  // The new strands join the old ones, and then snap, fall or stay by the same rule as in `sway`.
  spec first = old @knots.size
  spec far_end = if hold is :old_knot(knot) { knot } else { first + bends.size }
  claim is_fair(
    old @strands + chain(origin, first, bends.size, far_end),
    @knots,
    @anchors,
    @strands,
    result,
  )

  // No old knot moves, and the only one to change is a bend that becomes a junction.
  claim every id, was in old @knots {
    is_new_junction = hold == :old_knot(id) and was.role == :bend
    identical(@knots[id], if is_new_junction { Knot { ..was, role: :junction } } else { was })
  }

  claim every i, bend in bends {
    identical(@knots[first + i], Knot { position: @bounds.nearest(bend), role: :bend })
  }

  claim @knots.size == first + bends.size + if hold is :new_anchor(_) { 1 } else { 0 }

  // The only new anchor is where the thread has stuck to wood.
  claim if hold is :new_anchor(spot) {
    @anchors == old @anchors + [@knots.size - 1]
      and identical(@knots[@knots.size - 1].position, spot)
  } else {
    @anchors == old @anchors
  }

  var last = origin
  for done, bend in bends {
    invariant @knots.size == first + done
    invariant every id, was in old @knots { identical(@knots[id], was) }
    invariant every i in 0..done {
      identical(@knots[first + i], Knot { position: @bounds.nearest(bends[i]) })
    }

    invariant last == if done == 0 { origin } else { first + done - 1 }
    invariant if done == 0 {
      @strands == old @strands
    } else {
      @strands == old @strands + chain(origin, first, done - 1, last)
    }

    @strands.push(Strand { from: last, to: @knots.size })
    last = @knots.size
    @knots.push(Knot { position: @bounds.nearest(bend) })
  }

  end = tie_off(edit @knots, edit @anchors, hold)
  if not @oldest_first.has(end) { @oldest_first.push(end) }
  @strands.push(Strand { from: last, to: end })
  damage = shed(edit @strands, @knots, @anchors)
  @hops_from_perch = hops_from(@strands, [perch])
  damage
}

// The strands of a thread from `origin` to `end`, whose bends are numbered on from `first`.
spec fn chain(origin: KnotId, first: KnotId, bend_count: Size, end: KnotId) -> [Strand] {
  require first + bend_count <= Size.largest()

  if bend_count == 0 { return [Strand { from: origin, to: end }] }
  last_bend = first + bend_count - 1
  chain(origin, first, bend_count - 1, last_bend) + [Strand { from: last_bend, to: end }]
}

fn tie_off(edit knots: List<Knot>, edit anchors: List<KnotId>, hold: Hold) -> KnotId {
  match hold {
    :new_anchor(position) => {
      anchors.push(knots.size)
      knots.push(Knot { position, role: :anchor })
      knots.size - 1
    }
    :old_knot(knot) => {
      if knots[knot].role == :bend { knots[knot].role = :junction }
      knot
    }
  }
}

// The span's ring that's fewest strands from the perch, or the older if they tie.
pub fn Web.near_ring(self, span: Span) -> KnotId {
  proved require span.is_in(self)
  claim span.knots().has(result) and @is_reachable_ring(result)

  // Her way home from there doesn't depend on the span.
  claim is_connected(span.rest_of(@strands), [perch], result)

  knots = span.knots()
  fewest = knots.filter_map(knot => @hops_from_perch.get(knot)).min()
    else panic("a span is connected to the perch")
  near = @oldest_first.first_where(ring => knots.has(ring) and @hops_from_perch.get(ring) == fewest)
    else panic("the way to a bend is through one of its span's rings")
  proof is_a_chain(span, self)
  proof rest_has_the_others(span, self)
  prove every knot in knots { (@hops_from_perch.get(knot) else fewest) >= fewest }
  proof needs_nothing_further(
    @strands,
    span.rest_of(@strands),
    [perch],
    @hops_from_perch,
    fewest,
    near,
  )
  near
}

// Removes a span, and returns what falls.
pub fn Web.take_up(edit self, span: Span) -> List<Strand> {
  proved require span.is_in(self)

  // Of the other strands, just those that are left without an anchor fall.
  spec rest = (old @strands)[..span.start] + (old @strands)[span.start + span.strands.size..]
  claim result == rest.filter(strand => not is_connected(rest, @anchors, strand.from))
  claim @strands == rest.filter(strand => is_connected(rest, @anchors, strand.from))
  claim @strands.size + span.strands.size + result.size == old @strands.size
  claim identical(@knots, old @knots) and @anchors == old @anchors
  claim every knot: KnotId {
    if is_connected(rest, [perch], knot) { @is_reachable(knot) }
  } by {
    outlasts_fall(rest, @strands, @anchors, perch, knot)
  }

  (held, fallen) = held_and_loose(span.rest_of(@strands), @anchors)
  @strands = held
  @hops_from_perch = hops_from(@strands, [perch])
  fallen
}

// Takes the spare strands out of a span, and returns what's left of it.
pub fn Web.tighten(edit self, span: Span) -> Span {
  proved require span.is_in(self)
  claim result.strands.size == span.strands.size - slack.spare(span, old self)
  claim result.first_knot() == span.first_knot() and result.last_knot() == span.last_knot()

  // Every other strand stays, so nothing snaps or falls, and only the span's own bends move.
  claim @strands == (old @strands)[..span.start] + result.strands + (old @strands)[span.stop()..]
  claim @knots.size == old @knots.size and @anchors == old @anchors
  claim every id, was in old @knots {
    @knots[id].role == was.role
      and (identical(@knots[id], was) or (was.role == :bend and span.knots().has(id)))
  }

  // No ring is cut off.
  claim every knot: KnotId {
    if (old self).is_reachable_ring(knot) { @is_reachable(knot) }
  }

  tight = span.shorter_by(slack.spare(span, self))
  spots = slack.drawn_in(span.knots().map(knot => @position(knot)), tight.strands.size)
  after = @strands[..span.start] + tight.strands + @strands[span.stop()..]
  proof is_a_chain(span, self)
  proof tightening_cuts_nothing_off(span, self, tight.strands.size, after)
  move_bends(edit @knots, tight.strands, spots, @bounds)
  @strands = after
  if @strands.any(strand => is_overloaded(@knots, strand)) {
    panic("a span that's tightened is stretched by 2% at most")
  }

  @hops_from_perch = hops_from(@strands, [perch])
  tight
}

// Puts each knot between two of `strands` on its spot.
fn move_bends(edit knots: [Knot], strands: [Strand], spots: [Point], bounds: Bounds) {
  claim knots.size == old knots.size
  claim every id, was in old knots { is_moved_within(was, knots[id], id, strands, bounds) }

  for i in 1..strands.size { knots[strands[i].from].position = bounds.nearest(spots[i]) }
}

spec fn is_moved_within(was: Knot, now: Knot, id: Int, strands: [Strand], bounds: Bounds) -> Bool {
  identical(now, was)
    or (now.role == was.role
      and not bounds.excludes(now.position)
      and any i in 1..strands.size { strands[i].from == id })
}

// Lets the web move for one of `springs.step_seconds`.
pub fn Web.sway(edit self, loads: [Load], wind: Point) -> Damage {
  claim is_fair(old @strands, @knots, @anchors, @strands, result)
  claim @strands.size <= old @strands.size and @anchors == old @anchors
  claim @knots.size == old @knots.size
  claim every id, was in old @knots { @knots[id].role == was.role }
  claim if result.snapped.is_empty() { @strands == old @strands }

  springs.step(edit @knots, @strands, loads, wind, @bounds)
  if not @strands.any(strand => is_overloaded(@knots, strand)) {
    proof nothing_to_shed(@strands, @knots, @anchors)
    return Damage {}
  }

  damage = shed(edit @strands, @knots, @anchors)
  @hops_from_perch = hops_from(@strands, [perch])
  damage
}

// Just the strands that are past the limit snap, just those that are then left without an anchor
// fall, and all of the others stay.
pub spec fn is_fair(
  before: [Strand],
  knots: [Knot],
  anchors: [KnotId],
  after: [Strand],
  damage: Damage,
) -> Bool {
  sound = before.filter(strand => not is_overloaded(knots, strand))
  damage.snapped == before.filter(strand => is_overloaded(knots, strand))
    and damage.fallen == sound.filter(strand => not is_connected(sound, anchors, strand.from))
    and after == sound.filter(strand => is_connected(sound, anchors, strand.from))
}

fn shed(edit strands: List<Strand>, knots: [Knot], anchors: [KnotId]) -> Damage {
  claim is_fair(old strands, knots, anchors, strands, result)
  claim strands.size + result.snapped.size + result.fallen.size == old strands.size
  claim every strand in strands { not is_overloaded(knots, strand) }
  claim every strand in strands { is_connected(strands, anchors, strand.from) }

  (snapped, sound) = snapped_and_sound(strands, knots)
  (held, fallen) = held_and_loose(sound, anchors)
  strands = held
  Damage { snapped, fallen }
}

fn snapped_and_sound(strands: [Strand], knots: [Knot]) -> (List<Strand>, List<Strand>) {
  claim result.0 == strands.filter(strand => is_overloaded(knots, strand))
  claim result.1 == strands.filter(strand => not is_overloaded(knots, strand))
  claim result.0.size + result.1.size == strands.size
  claim every strand in result.1 { not is_overloaded(knots, strand) }

  var snapped = List<Strand>(), sound = List<Strand>()
  for strand in strands {
    if is_overloaded(knots, strand) { snapped.push(strand) } else { sound.push(strand) }
  }

  (snapped, sound)
}

proof fn nothing_to_shed(strands: [Strand], knots: [Knot], anchors: [KnotId]) {
  require every strand in strands { not is_overloaded(knots, strand) }
  require every strand in strands { is_connected(strands, anchors, strand.from) }
  claim is_fair(strands, knots, anchors, strands, Damage {})

  prove strands.filter(strand => not is_overloaded(knots, strand)) == strands
}
