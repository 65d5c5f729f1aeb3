// What the rules report, for the page to show, say and sound.
import ./geometry { Point }
import ./insect { Species }
import ./job { Chore }
import ./spool { Lengths }

// Where a strand was when the web lost it.
pub data Scrap { from: Point, to: Point }

// What came of a job. `lost` is the lengths that didn't fit on the spool.
pub data Haul { chore: Chore, strands: Size, lengths: Size, lost: Size, odd_strands: Size }

pub type Event =
  | stuck(spot: Point, is_new_anchor: Bool)
  | missed(lengths: Lengths, line: List<Point>)
  | torn(snapped: List<Scrap>, fallen: List<Scrap>)
  | reworked(haul: Haul, spot: Point, fallen: List<Scrap>)
  | cannot_tighten(has_loose_end: Bool)
  | job_dropped
  | undone(spot: Point)
  | caught(Species)
  | broke_free
  | eaten(species: Species, spot: Point)
  | dusk_fell
  | night_fell
