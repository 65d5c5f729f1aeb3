// The web's swaying, and what follows if that tears it.
part of game

fn Game.sway(edit self, edit events: List<Event>) {
  // She gives up her ring, or her thread, only if she has been cut off. With a job, she may make
  // for its span's other ring.
  claim if @web.is_reachable(old @spider.goal) and @web.is_reachable(old @spider.footing) {
    identical(@thread, old @thread)
      and (@spider.goal == old @spider.goal
        or @job is some(job) and job.span.knots().has(@spider.goal))
  } else {
    @spider.goal == perch and @job is none
  }

  // Only a tear makes her drop a job.
  claim if @web.strands == old @web.strands { @job == old @job }

  wind = @wind()
  damage = @web.sway(@dusk.loads() + [@spider.load()], wind)
  if damage.snapped.is_empty() { return }

  // The game's claims don't hold again until all of these are done, so each is given just its own
  // fields, and not the whole game.
  events.push(tear(@web, damage))
  is_sent_home = find_way_again(edit @spider, edit @thread, @web)
  review_job(edit @job, edit @spider, @web, is_sent_home, edit events)
  @picked = still_there(@picked, @web)
  if @phase != :afternoon { @dusk.suffer(@web, damage, edit events) }
}

// Returns whether the tear has cut off her or her ring, which sends her home. If she has to leave
// her ring, she lets go of the thread.
fn find_way_again(edit her: Spider, edit floating: Thread?, silk: Web) -> Bool {
  post = her.goal
  is_sent_home = not silk.is_reachable(post) or not silk.is_reachable(her.footing)
  her.head_for(silk, post)
  if her.goal != post { floating = none }
  is_sent_home
}

// She drops her job if she's sent home or its span is broken. Otherwise she chooses its ring
// afresh, as the tear may have left hers hanging by the very span that she's to remove.
fn review_job(
  edit job: Job?,
  edit her: Spider,
  silk: Web,
  is_sent_home: Bool,
  edit events: List<Event>,
) {
  given = job else return
  job = if is_sent_home { none } else { given.found_in(silk) }
  match job {
    some(kept) => her.head_for(silk, silk.near_ring(kept.span))
    none => events.push(:job_dropped)
  }
}

fn tear(silk: Web, damage: Damage) -> Event {
  :torn(scraps(silk, damage.snapped), scraps(silk, damage.fallen))
}

fn scraps(silk: Web, lost: [Strand]) -> List<Scrap> {
  lost.map(strand => Scrap { from: silk.position(strand.from), to: silk.position(strand.to) })
}
