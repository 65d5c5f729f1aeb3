// What the rules report, for the page to show, say and sound.
import ./geometry { Point }
import ./insect { Species }
import ./spool { Lengths }

// Where a strand was when the web lost it.
pub data Scrap { from: Point, to: Point }

pub type Event =
  | stuck(spot: Point, is_on_twig: Bool)
  | missed(lengths: Lengths, line: List<Point>)
  | torn(snapped: List<Scrap>, fallen: List<Scrap>)
  | caught(Species)
  | broke_free
  | eaten(species: Species, spot: Point)
  | dusk_fell
  | night_fell
