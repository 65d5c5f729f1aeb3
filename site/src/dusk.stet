// One evening's insects, and what comes of them.
import ./event { Event }
import ./geometry { Point, distance }
import ./insect { Insect, Species }
import ./springs { Load }
import ./strands { KnotId, hops_from }
import ./web { Damage, Web }

pub type Dusk {
  pub readonly insects: List<Insect>,
  pub readonly snapped: Size = 0,
  pub readonly fallen: Size = 0,
}
  claim every method { follows(old @insects, @insects) }
  claim every method except [eat_at] { has_same_meals(old @insects, @insects) }

// No insect is added, lost or swapped, and one that has flown, dropped or been eaten stays that
// way.
pub spec fn follows(before: [Insect], after: [Insect]) -> Bool {
  after.size == before.size and every i, was in before {
    after[i].species == was.species
      and (after[i].fate == was.fate or was.fate is :coming | :stuck(_))
  }
}

pub spec fn has_same_meals(before: [Insect], after: [Insect]) -> Bool {
  after.size == before.size
    and every i, was in before { (after[i].fate == :eaten) == (was.fate == :eaten) }
}

pub spec fn are_on_silk(insects: [Insect], silk: Web) -> Bool {
  every bug in insects {
    if bug.fate is :stuck(knot) { silk.has_silk_at(knot) }
  }
}

// Each insect that has been eaten counts once, and the others don't count.
pub spec fn worth(insects: [Insect]) -> Int {
  insects.sum(bug => match (bug.fate, bug.species) {
    (:eaten, :moth) => 1
    (:eaten, :luna) => 3
    (:eaten, :beetle) => 5
    else => 0
  })
}

pub fn Dusk.new(take insects: List<Insect>) -> Dusk {
  proved require every bug in insects { bug.fate != :eaten }

  Dusk { insects }
}

pub fn Dusk.visitors(self, species: Species) -> Size {
  @insects.count(bug => bug.species == species)
}

pub fn Dusk.eaten(self, species: Species) -> Size {
  @insects.count(bug => bug.species == species and bug.fate == :eaten)
}

pub fn Dusk.supper(self) -> Size {
  claim result == worth(@insects)

  Species.all.sum(species => @eaten(species) * species.supper)
}

// When the evening is over, these are the ones on silk that the spider couldn't get to.
pub fn Dusk.still_stuck(self) -> Size { @insects.count(bug => bug.fate is :stuck(_)) }

pub fn Dusk.loads(self) -> List<Load> { @insects.filter_map(bug => bug.load()) }

pub fn Dusk.advance(edit self, silk: Web, seconds: F64, edit events: List<Event>) {
  claim if are_on_silk(old @insects, silk) { are_on_silk(@insects, silk) }

  // Time alone frees no catch.
  claim every i, was in old @insects { was.fate == :coming or @insects[i].fate == was.fate }

  for edit bug in @insects {
    bug.seconds += seconds
    if bug.fate != :coming or bug.seconds < 0.0 { continue }

    if silk.strand_near(bug.spot, bug.species.reach) is some(strand) {
      bug.fate = :stuck(silk.nearer_end(strand, bug.spot))
      events.push(:caught(bug.species))
    } else {
      bug.fate = :flown
    }
  }
}

// `silk` is what's left of the web after `damage`.
pub fn Dusk.suffer(edit self, silk: Web, damage: Damage, edit events: List<Event>) {
  claim are_on_silk(@insects, silk)

  // A catch stays for as long as its silk does, unless it's a fighting beetle and a strand snaps.
  claim every i, was in old @insects {
    if was.fate is :stuck(knot) and silk.has_silk_at(knot) and @insects[i].fate != was.fate {
      was.species == :beetle and was.is_struggling() and not damage.snapped.is_empty()
    }
  }

  @snapped += damage.snapped.size
  @fallen += damage.fallen.size
  @free_beetle(silk, damage, edit events)

  for edit bug in @insects {
    knot = bug.knot() else continue
    if not silk.has_silk_at(knot) {
      bug.meet(if bug.is_struggling() { :flown } else { :dropped }, silk.position(knot))
    }
  }
}

// A snap is the work of the fighting beetle that's nearest along the silk, and it gets away. A pull
// doesn't carry past an anchor, so there may be none to blame.
fn Dusk.free_beetle(edit self, silk: Web, damage: Damage, edit events: List<Event>) {
  swaying = (silk.strands + damage.fallen).filter(
    strand => not silk.anchors.any(anchor => strand.touches(anchor))
  )
  hops = hops_from(swaying, damage.snapped.flat_map(strand => [strand.from, strand.to]))

  var fighters = List<(Size, Size)>()
  for i, bug in @insects {
    if bug.species != :beetle or not bug.is_struggling() { continue }
    if bug.knot() is some(knot) and hops.get(knot) is some(away) { fighters.push((i, away)) }
  }

  (nearest, _) = fighters.min_by(((_, away)) => away) else return
  edit culprit = @insects[nearest]
  culprit.meet(:flown, place_of(culprit, silk))
  events.push(:broke_free)
}

pub fn place_of(bug: Insect, silk: Web) -> Point {
  if bug.fate is :stuck(knot) { silk.position(knot) } else { bug.spot }
}

// The nearest knot that she can get to, and that has a tired insect on it.
pub fn Dusk.next_meal(self, silk: Web, from: Point) -> KnotId? {
  @insects
    .filter(bug => is_within_reach(bug, silk) and not bug.is_struggling())
    .min_by(bug => distance(place_of(bug, silk), from))
    ?.knot()
}

pub fn Dusk.eat_at(edit self, silk: Web, knot: KnotId, edit events: List<Event>) {
  proved require silk.is_reachable(knot)

  // She eats just the tired insects that are stuck on this knot.
  claim every i, was in old @insects {
    is_meal = was.fate == :stuck(knot) and not was.is_struggling()
    @insects[i].fate == if is_meal { :eaten } else { was.fate }
  }

  for edit bug in @insects {
    if bug.knot() != knot or bug.is_struggling() { continue }
    bug.meet(:eaten, silk.position(knot))
    events.push(:eaten(bug.species, bug.spot))
  }
}

// It ends a moment after the last insect that she could have had.
pub fn Dusk.is_over(self, silk: Web) -> Bool {
  @insects.all(
    bug => bug.seconds > 1.5 and not bug.is_struggling() and not is_within_reach(bug, silk)
  )
}

fn is_within_reach(bug: Insect, silk: Web) -> Bool {
  bug.fate is :stuck(knot) and silk.is_reachable(knot)
}
