// How many strands a span can spare, and how it lies without them.
import ./geometry { Point, distance }
import ./span { Span }
import ./springs
import ./thread { tight_strand }
import ./web { Web }

const most_at_once = 2

// A span is flattened in this many stages, to find the first at which it fits.
const stages = 200

pub fn has_loose_end(span: Span, silk: Web) -> Bool {
  silk.is_bend(span.first_knot()) or silk.is_bend(span.last_knot())
}

// Whether `count` strands would reach between the span's ends, and stretch by no more than 2%.
pub spec fn would_reach(span: Span, silk: Web, count: Int) -> Bool {
  gap = distance(silk.position(span.first_knot()), silk.position(span.last_knot()))
  count >= 1 and gap <= 20.0 * 1.02 * F64(count)
}

// How many strands tightening would take out.
pub fn spare(span: Span, silk: Web) -> Size {
  claim result
    == if has_loose_end(span, silk) {
      0
    } else if would_reach(span, silk, span.strands.size - 2) {
      2
    } else if would_reach(span, silk, span.strands.size - 1) {
      1
    } else {
      0
    }

  if has_loose_end(span, silk) { return 0 }
  gap = distance(silk.position(span.first_knot()), silk.position(span.last_knot()))
  for taken in reverse 1..=most_at_once {
    kept = span.strands.size - taken
    if kept >= 1 and gap <= tight_strand * F64(kept) { return taken }
  }

  0
}

// Lays `count` strands along `line`, and returns their knots from end to end. The line is flattened
// just until they reach, so that the span rises a little and doesn't jump.
pub fn drawn_in(line: [Point], count: Size) -> List<Point> {
  require line.size >= 2 and count >= 1
  claim result.size == count + 1

  for stage in 0..stages {
    flatter = flattened(line, F64(stage) / F64(stages))
    if length_of(flatter) <= springs.strand_length * F64(count) { return spaced(flatter, count) }
  }

  spaced(flattened(line, 1.0), count)
}

fn flattened(line: [Point], straightness: F64) -> List<Point> {
  last = line.size - 1
  List.filled_by(line.size, i => {
    line[i].mix(line[0].mix(line[last], F64(i) / F64(last)), straightness)
  })
}

fn length_of(line: [Point]) -> F64 {
  var length = 0.0
  for i in 1..line.size { length += distance(line[i - 1], line[i]) }
  length
}

// The ends of `count` equal parts of `line`.
fn spaced(line: [Point], count: Size) -> List<Point> {
  part = length_of(line) / F64(count)
  List.filled_by(count + 1, i => along(line, part * F64(i)))
}

fn along(line: [Point], way: F64) -> Point {
  var left = way
  for i in 1..line.size {
    step = distance(line[i - 1], line[i])
    if left < step { return line[i - 1].mix(line[i], left / step) }
    left -= step
  }

  line[line.size - 1]
}
