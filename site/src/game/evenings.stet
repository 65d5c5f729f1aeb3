// Dusk, her hunt and her supper, and the night's sleep.
part of game

// Overnight she makes a little silk whatever happens, and more from what she ate.
pub const silk_per_night = 10
pub const silk_per_bite = 2

// Whether she has nothing to cast, nothing to take up and nothing to undo.
fn Game.has_no_move(self) -> Bool {
  @spool.left == 0 and not @web.has_silk_at(perch) and not @has_job_to_undo()
}

// The player's request. If she's busy it's kept, and `tick` begins dusk once she's free.
pub fn Game.wait_for_dusk(edit self) -> List<Event> {
  claim if is_free(old self) {
    @phase == :dusk
  } else {
    identical(self, Game { ..old self, is_dusk_due: old @phase == :afternoon })
  }

  // Asking never costs her a thread, a job, or any of the web.
  claim identical(@thread, old @thread) and @job == old @job and identical(@web, old @web)

  if @is_ready() { return @begin_dusk() }
  if @phase == :afternoon { @is_dusk_due = true }
  []
}

// Dusk begins here, whether or not it was asked for.
fn Game.begin_dusk(edit self) -> List<Event> {
  proved require is_free(self)

  @phase = :dusk
  @is_dusk_due = false
  @is_reworking = false
  @picked = none
  @before_last_job = none
  @dusk = Dusk(insect.hatch(@clearing.swarms(@evening), edit @rng))
  [:dusk_fell]
}

fn Game.hunt(edit self, edit events: List<Event>) {
  proved require @phase == :dusk

  // She only eats where she's standing.
  claim before Dusk.eat_at(_, silk, knot, _) {
    identical(silk, old @web) and old @spider.has_arrived() and knot == old @spider.goal
  }

  // Night doesn't fall on a catch that she could get to.
  claim if @phase == :night {
    every bug in @dusk.insects {
      if bug.fate is :stuck(knot) { not @web.is_reachable(knot) }
    }
  }

  @dusk.advance(@web, tick_seconds, edit events)
  if @spider.has_arrived() {
    @dusk.eat_at(@web, @spider.goal, edit events)
    if @dusk.next_meal(@web, @spider.position) is some(meal) { @spider.head_for(@web, meal) }
  }

  if @dusk.is_over(@web) {
    @phase = :night
    @spider.head_for(@web, perch)
    events.push(:night_fell)
  }
}

pub fn Game.supper(self) -> Size {
  claim result == supper_of(self)

  @earlier_supper + @dusk.supper()
}

// The silk that she'll have gained by the morning.
pub fn Game.new_silk(self) -> Size {
  claim @spool.left + result == min(@spool.left + 10 + 2 * worth(@dusk.insects), @clearing.silk)

  @spool.room_for(silk_per_night + silk_per_bite * @dusk.supper())
}

pub fn Game.is_over(self) -> Bool { @phase == :night and @evening == last_evening }

// The web stays as the evening left it.
pub fn Game.sleep(edit self) {
  claim if old @phase == :night and old @evening < 3 {
    @spool.left == min(old @spool.left + 10 + 2 * worth(old @dusk.insects), @clearing.silk)
      and @evening == old @evening + 1
      and @phase == :afternoon
  } else {
    identical(self, old self)
  }

  claim identical(@web, old @web) and @spool.spent == old @spool.spent

  if @phase != :night or @is_over() { return }
  @spool.wind_on(@new_silk())
  @earlier_supper += @dusk.supper()
  @dusk = Dusk([])
  @evening += 1
  @phase = :afternoon
}
