import ./geometry { point, zero }
import ./web_helpers { bridge, tug }

// The counts are of the strands that are cut off, easy, taut and straining.
fn counts(silk: Web) -> List<Size> {
  paths_by_look(silk).map(outline => outline.bytes.count(byte => byte == 'M'))
}

fn one_strand(span: F64) -> Web {
  var silk = Web(zero)
  _ = silk.spin(0, [], :new_anchor(point(span, 0.0)))
  silk
}

test "a strand is drawn between its knots, in a color that says how near it is to snapping" {
  expect paths_by_look(one_strand(20.0)) == ["", "M0.0 0.0L20.0 0.0", "", ""]
  expect counts(one_strand(21.2)) == [0, 0, 1, 0]
  expect counts(one_strand(22.3)) == [0, 0, 0, 1]
  expect counts(one_strand(22.5)) == [0, 0, 0, 0]
}

test "silk that's cut off from the perch is drawn faintly" {
  var silk = bridge(20)
  _ = silk.sway([tug(5, 3e6)], zero)
  expect counts(silk) == [14, 4, 0, 0]
}
