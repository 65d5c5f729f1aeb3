// The span that's picked: how it's marked in the picture, and what the bar says about it.
import ./geometry { Bounds, height, point, width }
import ./paths
import ./play
import ./span { Span, Warning }
import ./strands { Strand }
import ./web { Web }

// These seldom change, so the search behind `warning` isn't repeated as the web sways.
live picked = play.current.picked
live all_strands = play.current.web.strands
live anchors = play.current.web.anchors
live warning = @picked.map(span => span.warning(@all_strands, @anchors)) else Warning {}

live lengths = play.current.spool.gain_from(@picked?.strands.size else 0)

// The middle of a label that's in here leaves all of it in the picture, even on a phone.
const label_room = Bounds { top_left: point(75.0, 35.0), bottom_right: point(width - 75.0, height) }

fn outline(silk: Web, strands: [Strand]) -> Text {
  strands.map(strand => paths.line([silk.position(strand.from), silk.position(strand.to)])).join("")
}

pub view Marks(silk: Web, span: Span) {
  live middle = silk.position(span.strands[span.strands.size / 2].from)
  live label = label_room.nearest(@middle - point(0.0, 16.0))

  <path class="warned falling" d={outline(silk, @warning.falling)}/>
  <path class="warned stranded" d={outline(silk, @warning.cut_off)}/>
  <path class="glow" d={paths.line(span.knots().map(knot => silk.position(knot)))}/>
  <path class="picked" d={outline(silk, span.strands)}/>
  <text class="gain" transform={paths.moved_to(@label)}>
    {@lengths.with_noun("length", "lengths")}
  </text>
}

pub view Summary() {
  <p class="summary" aria-live="polite">
    if @picked is some(span) {
      <b>"{strands_in(span.strands)}, {@lengths.with_noun("length", "lengths")}"</b>
      if not @warning.falling.is_empty() {
        <span class="caution">" {strands_in(@warning.falling)} would fall"</span>
      }
      if not @warning.cut_off.is_empty() {
        <span class="caution">" {strands_in(@warning.cut_off)} would be cut off"</span>
      }
    } else if play.current.web.has_silk_at(web.perch) {
      "Click or tap a span to pick it."
    } else {
      "There's no silk that she can get to."
    }
  </p>
}

fn strands_in(strands: [Strand]) -> Text { strands.size.with_noun("strand", "strands") }
