// The web's swaying, and what follows if that tears it.
part of game

fn Game.sway(edit self, edit events: List<Event>) {
  // She gives up her ring, or her thread, only if she has been cut off. With a job, she may make
  // for its span's other ring.
  claim if @web.is_reachable(old @spider.goal) and @web.is_reachable(old @spider.footing) {
    identical(@thread, old @thread)
      and (@spider.goal == old @spider.goal
        or @job is some(job) and job.span.knots().has(@spider.goal))
  } else {
    @spider.goal == perch and @job is none
  }

  // Only a tear makes her drop a job.
  claim if @web.strands == old @web.strands { @job == old @job }

  wind = @wind()
  damage = @web.sway(@dusk.loads() + [@spider.load()], wind)
  if damage.snapped.is_empty() { return }

  // Her way may be broken. If she has to leave her post, she lets go of the thread.
  post = @spider.goal
  is_sent_home = not @web.is_reachable(post) or not @web.is_reachable(@spider.footing)
  @spider.head_for(@web, post)
  if @spider.goal != post { @thread = none }
  @picked = still_there(@picked, @web)
  events.push(tear(@web, damage))

  // The tear may have left her ring hanging by the very span that she's to remove.
  if @job is some(job) {
    @job = if is_sent_home { none } else { job.found_in(@web) }
    match @job {
      some(kept) => @spider.head_for(@web, @web.near_ring(kept.span))
      none => events.push(:job_dropped)
    }
  }

  if @phase != :afternoon { @dusk.suffer(@web, damage, edit events) }
}

fn tear(silk: Web, damage: Damage) -> Event {
  :torn(scraps(silk, damage.snapped), scraps(silk, damage.fallen))
}

fn scraps(silk: Web, lost: [Strand]) -> List<Scrap> {
  lost.map(strand => Scrap { from: silk.position(strand.from), to: silk.position(strand.to) })
}
