import random
import ./geometry { point, zero }
import ./insect { Swarm, hatch }
import ./web_helpers { bridge, floor_at, lay, tug }

fn arriving(visitors: [(Species, Point)]) -> Dusk {
  Dusk(List.filled_by(visitors.size, id => {
    Insect { id, species: visitors[id].0, spot: visitors[id].1, seconds: 0.0 }
  }))
}

fn Dusk.fates(self) -> List<insect.Fate> { @insects.map(bug => bug.fate) }

test "an insect is caught only if its wings reach the silk" {
  var events = List<Event>()
  var evening = arriving([
    (:moth, point(100.0, 14.0)), (:moth, point(100.0, 18.0)), (:luna, point(200.0, 18.0)),
  ])
  evening.advance(bridge(20), 0.01, edit events)
  expect evening.fates() == [:stuck(5), :flown, :stuck(10)]
  expect events == [:caught(:moth), :caught(:luna)]
}

test "an insect is eaten once, and only when it's tired" {
  silk = bridge(20)
  var events = List<Event>(), evening = arriving([(:luna, point(200.0, 0.0))])
  evening.advance(silk, 0.01, edit events)
  evening.eat_at(silk, 10, edit events)
  expect evening.supper() == 0 and evening.next_meal(silk, zero) is none

  evening.advance(silk, 3.0, edit events)
  expect evening.next_meal(silk, zero) == 10 and not evening.is_over(silk)
  for _ in 0..2 { evening.eat_at(silk, 10, edit events) }
  expect evening.supper() == 3
}

test "a catch falls with its piece of web, and one that's cut off from the perch isn't supper" {
  var silk = bridge(20), events = List<Event>()
  var evening = arriving([(:moth, point(200.0, 0.0)), (:moth, point(300.0, 0.0))])
  evening.advance(silk, 2.0, edit events)
  damage = silk.sway([tug(9, 3e6), tug(10, 3e6), tug(11, 3e6)], zero)
  evening.suffer(silk, damage, edit events)
  expect evening.fates() == [:dropped, :stuck(15)]

  evening.advance(silk, 2.0, edit events)
  expect evening.next_meal(silk, zero) is none and evening.is_over(silk)
  expect (evening.snapped, evening.fallen, evening.still_stuck(), evening.supper()) == (2, 2, 1, 0)
}

test "a piece that's torn out falls, with its ring and its catch, though it lay on the floor" {
  var silk = bridge(24, bounds: floor_at(60.0)), events = List<Event>()
  for _ in 0..6 * 360 { _ = silk.sway([], zero) }
  _ = silk.spin(11, [], :old_knot(12))
  expect silk.reachable_rings() == [0, 12, 24]
    and every knot in 8..=16 { silk.position(knot).y == 60.0 }

  var evening = arriving([(:moth, silk.position(12))])
  evening.advance(silk, 2.0, edit events)
  damage = silk.sway([tug(8, -4e6), tug(16, -4e6)], zero)
  evening.suffer(silk, damage, edit events)
  expect (evening.snapped, evening.fallen) == (4, 7) and evening.fates() == [:dropped]
  expect silk.reachable_rings() == [0]
  expect silk.strands.map(strand => strand.from)
    == [0, 1, 2, 3, 4, 5, 6, 17, 18, 19, 20, 21, 22, 23]
}

test "an insect that's still fighting flies off when its piece falls" {
  var silk = bridge(20), events = List<Event>(), evening = arriving([(:luna, point(200.0, 0.0))])
  evening.advance(silk, 0.01, edit events)
  damage = silk.sway([tug(9, 3e6), tug(10, 3e6), tug(11, 3e6)], zero)
  evening.suffer(silk, damage, edit events)
  expect evening.fates() == [:flown]
}

test "a snap frees the nearest fighting beetle, and no other" {
  var silk = bridge(20), events = List<Event>()
  var evening = arriving([(:beetle, point(60.0, 0.0)), (:beetle, point(260.0, 0.0))])
  evening.advance(silk, 0.01, edit events)
  damage = silk.sway([tug(10, 3e6)], zero)
  evening.suffer(silk, damage, edit events)
  expect evening.fates() == [:stuck(3), :flown]
}

test "a snap in one thread from the perch doesn't free a beetle on another" {
  var silk = bridge(20), events = List<Event>(), evening = arriving([(:beetle, point(0.0, 200.0))])
  lay(edit silk, 0, point(0.0, 400.0))
  evening.advance(silk, 0.01, edit events)
  damage = silk.sway([tug(10, 3e6)], zero)
  evening.suffer(silk, damage, edit events)
  expect evening.snapped == 2 and evening.fates() == [:stuck(30)]
}

// A second thread hangs from the bridge. A junction passes a pull on, and an anchor doesn't.
test "a snap frees a beetle just if its pull could reach that strand" {
  (start, snap, depth) = (each(0, 7, 20), each(1, 4, 10, 19), each(40.0, 360.0))
  var silk = bridge(20), events = List<Event>()
  top = silk.position(start)
  lay(edit silk, start, top + point(0.0, 400.0))

  var evening = arriving([(:beetle, top + point(0.0, depth))])
  evening.advance(silk, 0.01, edit events)
  damage = silk.sway([tug(snap, 3e6)], zero)
  evening.suffer(silk, damage, edit events)
  expect evening.snapped == 2 and (evening.fates() == [:flown]) == (start == 7)
  expect events.has(:broke_free) == (start == 7)
}

test "a snap doesn't free a tired beetle, or a moth that's still fighting" {
  var silk = bridge(20), events = List<Event>()
  (species, seconds) = each((Species.beetle, 4.0), (Species.luna, 0.01))
  var evening = arriving([(species, point(160.0, 0.0))])
  evening.advance(silk, seconds, edit events)
  damage = silk.sway([tug(10, 3e6)], zero)
  evening.suffer(silk, damage, edit events)
  expect evening.fates() == [:stuck(8)] and events == [:caught(species)]
}

test "a whole swarm crosses inside the circle that was shown for it" (seed: Int) {
  var rng = random.new(seed)
  insects = hatch([Swarm(12, :moth, 500.0, 300.0, 90.0)], edit rng)
  expect insects.count(bug => distance(bug.spot, point(500.0, 300.0)) <= 90.0) == 12
}

// Each id gives a beetle other directions to lunge in.
fn beetles_held_of_ten(strand_count: Size) -> Size {
  var held = 0
  for id in 0..10 {
    var silk = bridge(strand_count)
    var beetle = Insect { id, species: :beetle, fate: :stuck(6 + id), spot: zero, seconds: 0.0 }
    for _ in 0..4 * 360 { _ = silk.sway([], zero) }
    while beetle.is_struggling() and beetle.load() is some(load) {
      _ = silk.sway([load], zero)
      beetle.seconds += 1.0 / 360.0
    }

    if silk.strands.size == strand_count { held += 1 }
  }

  held
}

// The page gives this advice, so it had better be true.
test "a slack thread usually holds a beetle, and a tight one seldom does" {
  expect beetles_held_of_ten(28) >= 7
  expect beetles_held_of_ten(each(20, 21, 22)) <= 3
}
