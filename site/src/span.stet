// A span is the silk from a ring to the next ring, or to a loose end. It's what she can rework.
part proofs/span

import ./geometry { Point }
import ./strands {
  KnotId, Strand, held_and_loose, hops_from, is_connected, spreads, start_is_connected,
  strand_is_one_piece,
}
import ./web { Web, perch }

// A web keeps each thread's strands together and in order, so a span is a run of them. `start` is
// where that run begins, which tells apart two single strands that join the same rings.
pub data Span { start: Size, strands: List<Strand> } where strands.size >= 1

pub fn Span.stop(self) -> Int { @start + @strands.size }

pub fn Span.first_knot(self) -> KnotId { @strands[0].from }

pub fn Span.last_knot(self) -> KnotId { @strands[@strands.size - 1].to }

pub fn Span.knots(self) -> List<KnotId> { [@first_knot()] + @strands.map(strand => strand.to) }

// The web's other strands.
pub fn Span.rest_of(self, strands: [Strand]) -> List<Strand> {
  strands[..@start] + strands[@stop()..]
}

// The span with its last `count` bends left out.
pub fn Span.shorter_by(self, count: Size) -> Span {
  require count < @strands.size

  last = @strands.size - count - 1
  shortcut = Strand { from: @strands[last].from, to: @last_knot() }
  Span { start: @start, strands: @strands[..last] + [shortcut] }
}

// Whether this is a whole span of `silk`, and is connected to her perch.
pub fn Span.is_in(self, silk: Web) -> Bool {
  @stop() <= silk.strands.size
    and (every i, strand in @strands { silk.strands[@start + i] == strand })
    and silk.is_reachable(@first_knot())
    and (every at in (@start + 1)..@stop() { only_bends_before(silk, at) })
    and ends_a_span(silk, @first_knot())
    and ends_a_span(silk, @last_knot())
}

// Whether the strand at `at` goes on from the one before it, at a bend that has no other silk.
fn only_bends_before(silk: Web, at: Int) -> Bool {
  knot = silk.strands[at].from
  silk.is_bend(knot) and every i, strand in silk.strands {
    (strand.to == knot) == (i == at - 1) and (strand.from == knot) == (i == at)
  }
}

fn ends_a_span(silk: Web, knot: KnotId) -> Bool {
  not silk.is_bend(knot) or silk.strands.count(strand => strand.touches(knot)) == 1
}

// The spans that can be picked, in the order that they were spun.
pub fn all_in(silk: Web) -> List<Span> {
  claim every span in result { span.is_in(silk) }

  var runs = List<Span>(), start = 0
  for at, strand in silk.strands {
    if silk.is_bend(strand.to) and silk.strands.get(at + 1)?.from == strand.to { continue }
    runs.push(Span { start, strands: silk.strands[start..at + 1] })
    start = at + 1
  }

  runs.filter(span => span.is_in(silk))
}

// The same span once the web has changed, unless it has been broken, divided or cut off.
pub fn Span.found_in(self, silk: Web) -> Span? {
  claim if result is some(found) { found.is_in(silk) and found.strands == @strands }
  claim if @is_in(silk) { result == self }

  if @is_in(silk) { return self }
  all_in(silk).first_where(span => span.strands == @strands)
}

// The span after `current`, which comes round to the first again.
pub fn next(silk: Web, current: Span?) -> Span? {
  spans = all_in(silk)
  if current is some(span) and spans.first_where(other => other.start > span.start) is some(later) {
    return later
  }

  spans.first()
}

// The span that's nearest to `spot`, if any is within `reach` of it.
pub fn nearest(silk: Web, spot: Point, reach: F64) -> Span? {
  touched = try silk.strand_near_where(spot, reach, strand => silk.is_reachable(strand.from))
  all_in(silk).first_where(span => span.strands.has(touched))
}

// What would fall if a span were taken up, and what would still hang but be out of her reach.
pub data Warning { falling: List<Strand> = [], cut_off: List<Strand> = [] }

pub fn Span.warning(self, strands: [Strand], anchors: [KnotId]) -> Warning {
  spec rest = @rest_of(strands)
  claim result.falling == rest.filter(strand => not is_connected(rest, anchors, strand.from))
  claim result.cut_off
    == rest.filter(strand => is_connected(rest, anchors, strand.from)).filter(strand => {
      is_connected(strands, [perch], strand.from) and not is_connected(rest, [perch], strand.from)
    })

  left = @rest_of(strands)
  (held, falling) = held_and_loose(left, anchors)
  (hers, still_hers) = (hops_from(strands, [perch]), hops_from(left, [perch]))
  cut_off = held.filter(strand => hers.has(strand.from) and not still_hers.has(strand.from))
  Warning { falling, cut_off }
}
