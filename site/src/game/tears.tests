import ../geometry { point }
import ../insect { Insect }
import ../web_helpers { lay }

test "if the silk breaks behind her, she loses the thread that she's casting and goes home" {
  var game = game_with_doomed_bridge()
  expect game.cast(Aim { degrees: 165.0, lengths: 5 })
  expect run(edit game, 4).all(happening => happening is :torn(_, _))
  expect game.spider.position == game.web.position(perch) and game.is_ready()
  expect game.spool.left == 91 and not game.walk_to(27)
}

test "a pick ends when a tear breaks its span" {
  var game = game_with_doomed_bridge()
  pick_span(edit game, 0)
  expect run(edit game, 4) is [:torn(_, _), ..] and game.picked is none and game.is_reworking
}

test "a tear that breaks its span drops a job, and any dusk that was waiting for it falls" {
  var game = game_with_triangle()
  pick_span(edit game, 2)
  expect game.start_job(:take_up).is_empty() and game.wait_for_dusk().is_empty()
  expect tear_at(edit game, 46) is [_, :job_dropped, .., :dusk_fell]
  _ = run(edit game, 2)
  expect game.spool.left == 62 and game.spool.removed == 0
}

test "a tear that sends her home drops a job, even one that she was to do at home" {
  var game = game_with_room()
  lay(edit game.web, perch, point(720.0, 235.0))
  lay(edit game.web, perch, point(320.0, 400.0))
  expect game.walk_to(20)
  _ = run(edit game, 1)

  pick_span(edit game, 1)
  expect game.start_job(:take_up).is_empty() and game.spider.goal == perch
  expect tear_at(edit game, 10).has(:job_dropped)
  _ = run(edit game, 2)
  expect game.spool.removed == 0 and game.picked?.strands.size == 9 and game.is_ready()
}

test "if a tear leaves her ring hanging by the span, she takes it up from its other ring" {
  var game = game_with_triangle()
  pick_span(edit game, 2)
  expect game.start_job(:take_up).is_empty() and game.spider.goal == 17
  expect not tear_at(edit game, 9).has(:job_dropped) and game.spider.goal == 39

  expect run(edit game, 2).last() is some(:reworked(_, _, []))
  expect game.spool.removed == 14 and game.spider.position == game.web.position(39)
  expect game.web.reachable_rings() == [perch, 39]
}

test "if the web tears after nightfall, that's counted, and a catch falls with its silk" {
  var game = Game(:hazel, 1)
  expect game.cast(across)
  _ = run(edit game, 4)

  tired = Insect { id: 0, species: :beetle, fate: :stuck(13), spot: geometry.zero, seconds: 9.0 }

  game.phase = :night
  game.dusk = Dusk(List.filled(20, tired))
  _ = run(edit game, 6)
  expect not game.web.has_silk_at(13) and game.dusk.insects.all(bug => bug.fate == :dropped)
  expect game.dusk.snapped + game.dusk.fallen == 27 - game.web.strands.size
}

test "her weight pulls a junction down" {
  var visited = game_with_junction(), left_alone = game_with_junction()
  junction = visited.web.reachable_rings()[1]
  expect visited.walk_to(junction)
  _ = run(edit visited, 6)
  _ = run(edit left_alone, 6)
  expect visited.web.position(junction).y > left_alone.web.position(junction).y + 1.0
}
