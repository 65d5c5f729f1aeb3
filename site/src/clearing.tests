// A simple robot plays each clearing, to show that it's neither hopeless nor a walkover.
import random
import ./game { Game }
import ./geometry { distance, nearest_on, point }
import ./strands { KnotId }
import ./thread { Aim, Thread }

data Move { from: KnotId, aim: Aim }

fn landing(stay: Game, move: Move) -> Point? {
  origin = stay.web.position(move.from)
  var floating = Thread(origin, move.aim)
  while floating.age < 1.8 {
    floating.drift(origin, stay.wind())
    if floating.feel_for_hold(origin, stay.clearing.limbs(), stay.web) is not none {
      return floating.tip
    }
  }

  none
}

// How many of the bare spots a move would cover, for each length that it costs.
fn worth(stay: Game, move: Move, bare: [Point]) -> F64 {
  end = landing(stay, move) else return -1.0
  origin = stay.web.position(move.from)
  F64(bare.count(spot => distance(spot, nearest_on(origin, end, spot)) < 15.0))
    / F64(move.aim.lengths)
}

fn best_move(stay: Game, edit rng: random.Rng) -> Move {
  bare = insect.hatch(stay.clearing.swarms(stay.evening), edit rng)
    .map(bug => bug.spot)
    .filter(spot => stay.web.strand_near(spot, 15.0) is none)
  var moves = List<Move>()
  for _ in 0..40 {
    from = rng.choice(stay.web.reachable_rings()) else panic("she always has her perch")
    aim = Aim.toward(
      stay.web.position(from),
      point(150.0 + 850.0 * rng.float(), 560.0 * rng.float()),
    )
    moves.push(Move { from, aim: Aim { ..aim, lengths: min(aim.lengths, stay.spool.left) } })
  }

  moves.max_by(move => worth(stay, move, bare)) else panic("there are moves")
}

fn play_evening(edit stay: Game, edit rng: random.Rng) {
  while stay.phase != :night {
    if stay.is_ready() {
      move = best_move(stay, edit rng)
      expect stay.walk_to(move.from) and stay.cast(move.aim)
      if stay.spool.left == 0 { _ = stay.wait_for_dusk() }
    }

    for _ in 0..120 { _ = stay.tick() }
  }
}

fn supper_of_stay(place: Clearing, seed: Int) -> Size {
  var stay = Game(place, seed), rng = random.new(seed), supper = 0, snapped = 0
  for _ in 0..3 {
    play_evening(edit stay, edit rng)
    eaten = stay.dusk.eaten(:moth) + 3 * stay.dusk.eaten(:luna) + 5 * stay.dusk.eaten(:beetle)
    supper += eaten
    snapped += stay.dusk.snapped
    stay.sleep()
    expect stay.is_over() or stay.spool.left == 10 + 2 * eaten
  }

  expect stay.is_over() and stay.supper() == supper and snapped > 0
  supper
}

// One unlucky beetle can ruin a stay, so this goes by the average of three.
test "a robot that aims at the swarms earns a star or two in each clearing, and suffers damage" {
  set_time_limit(120s)
  place = each(Clearing.hazel, Clearing.birch, Clearing.pine)
  expect 1 <= stars_for([1, 2, 3].sum(seed => supper_of_stay(place, seed)) / 3) <= 2
}

expect [0, 19, 20, 49, 50, 79, 80].map(supper => stars_for(supper)) == [0, 0, 1, 1, 2, 2, 3]
