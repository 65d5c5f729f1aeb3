// Why a job leaves the rest of the web connected.
part of span

// Each strand of a span begins where the one before it ends, at a bend.
pub proof fn is_a_chain(span: Span, silk: Web) {
  require span.is_in(silk)
  claim every i in 1..span.strands.size {
    span.strands[i].from == span.strands[i - 1].to and silk.is_bend(span.strands[i].from)
  }

  claim every strand in span.strands {
    span.knots().has(strand.from) and span.knots().has(strand.to)
  }

  prove every i in 1..span.strands.size { only_bends_before(silk, span.start + i) }
}

// Whether a knot is one of the bends that a span loses, when it keeps `kept` strands.
spec fn is_left_out(span: Span, kept: Int, knot: KnotId) -> Bool {
  any i in max(kept, 0)..span.strands.size { span.strands[i].from == knot }
}

// Tightening merges the bends that it leaves out into the span's last knot.
spec fn heir(span: Span, kept: Int, knot: KnotId) -> KnotId {
  if is_left_out(span, kept, knot) { span.last_knot() } else { knot }
}

// `after` is the web's strands, once the span has been cut down to `kept`.
pub spec fn is_shortened(span: Span, before: [Strand], kept: Int, after: [Strand]) -> Bool {
  1 <= kept <= span.strands.size
    and span.stop() <= before.size
    and after
      == before[..span.start + kept - 1]
        + [Strand { from: span.strands[kept - 1].from, to: span.last_knot() }]
        + before[span.stop()..]
}

// So each old strand becomes a new one, or shrinks to nothing.
proof fn strand_has_heir(span: Span, silk: Web, kept: Int, after: [Strand], at: Int) {
  require span.is_in(silk) and is_shortened(span, silk.strands, kept, after)
  require 0 <= at < silk.strands.size

  spec from = heir(span, kept, silk.strands[at].from)
  spec to = heir(span, kept, silk.strands[at].to)
  claim from == to or after.has(Strand { from, to })

  strand = silk.strands[at]
  shortcut = span.start + kept - 1
  prove every i in kept..span.strands.size {
    (span.strands[i].from == strand.from) == (at == span.start + i)
      and (span.strands[i].from == strand.to) == (at == span.start + i - 1)
  } by {
    prove only_bends_before(silk, span.start + i)
  }

  // The strand is before the shortcut, or after the span, or in the part that's replaced.
  if at < shortcut {
    prove after[at] == Strand { from, to }
  } else if at >= span.stop() {
    prove after[at - span.stop() + shortcut + 1] == Strand { from, to }
  } else {
    prove strand == span.strands[at - span.start]
    if at + 1 < span.stop() { prove span.strands[at - span.start + 1].from == strand.to }
    prove to == span.last_knot()
    if at == shortcut { prove after[at] == Strand { from, to } } else { prove from == to }
  }
}

proof fn heir_is_connected(
  span: Span,
  silk: Web,
  kept: Int,
  after: [Strand],
  starts: [KnotId],
  knot: KnotId,
) {
  require span.is_in(silk) and is_shortened(span, silk.strands, kept, after)
  require every start in starts { silk.anchors.has(start) }
  require is_connected(silk.strands, starts, knot)
  claim is_connected(after, starts, heir(span, kept, knot))

  is_a_chain(span, silk)
  prove every start in starts { is_connected(after, starts, heir(span, kept, start)) } by {
    start_is_connected(after, starts, start)
  }

  prove every at, strand in silk.strands {
    is_connected(after, starts, heir(span, kept, strand.from))
      == is_connected(after, starts, heir(span, kept, strand.to))
  } by {
    strand_has_heir(span, silk, kept, after, at)
    merged = Strand { from: heir(span, kept, strand.from), to: heir(span, kept, strand.to) }
    if merged.from != merged.to { strand_is_one_piece(after, starts, merged) }
  }

  spreads(silk.strands, starts, it => is_connected(after, starts, heir(span, kept, it)), knot)
}

pub proof fn tightening_cuts_nothing_off(span: Span, silk: Web, kept: Int, after: [Strand]) {
  require span.is_in(silk) and is_shortened(span, silk.strands, kept, after)
  claim every strand in after { is_connected(after, silk.anchors, strand.from) }
  claim every knot: KnotId {
    if silk.is_reachable_ring(knot) { is_connected(after, [perch], knot) }
  }

  is_a_chain(span, silk)
  prove every knot: KnotId {
    if silk.is_reachable_ring(knot) { is_connected(after, [perch], knot) }
  } by {
    heir_is_connected(span, silk, kept, after, [perch], knot)
  }

  prove every i, strand in after { is_connected(after, silk.anchors, strand.from) } by {
    at = if i < span.start + kept { i } else { i + span.strands.size - kept }
    prove silk.strands[at].from == strand.from
    prove every j in kept..span.strands.size { span.strands[j].from != strand.from } by {
      prove only_bends_before(silk, span.start + j)
    }

    heir_is_connected(span, silk, kept, after, silk.anchors, strand.from)
  }
}

pub proof fn rest_has_the_others(span: Span, silk: Web) {
  require span.is_in(silk)
  claim every at, strand in silk.strands {
    span.rest_of(silk.strands).has(strand) or span.strands.has(strand)
  } by {
    // The strand is before the span, after it or in it.
    rest = span.rest_of(silk.strands)
    if at < span.start {
      prove rest[at] == strand
    } else if at >= span.stop() {
      prove rest[at - span.strands.size] == strand
    } else {
      prove span.strands[at - span.start] == strand
    }
  }
}
