// Reworking: picking a span, and taking it up or tightening it.
part of game

pub fn Game.toggle_reworking(edit self) {
  spec is_on = old @phase == :afternoon and not old @is_reworking
  claim identical(self, Game { ..old self, is_reworking: is_on, picked: none })

  @is_reworking = @phase == :afternoon and not @is_reworking
  @picked = none
}

pub fn Game.pick(edit self, take wanted: Span?) {
  // Picking costs nothing.
  claim identical(self, Game { ..old self, picked: @picked })
  claim if @is_reworking and old wanted is some(span) and span.is_in(@web) { @picked == span }

  if @is_reworking { @picked = still_there(wanted, @web) }
}

fn still_there(picked: Span?, silk: Web) -> Span? { (try picked).found_in(silk) }

// She sets out for the picked span, and `finish_job` does the work when she gets there.
pub fn Game.start_job(edit self, chore: Chore) -> List<Event> {
  claim if is_free(old self)
      and old @picked is some(span)
      and (chore == :take_up or slack.spare(span, old @web) > 0) {
    @job == Job { chore, span } and span.knots().has(@spider.goal)
  } else {
    identical(self, old self)
  }

  claim identical(self, Game { ..old self, spider: @spider, job: @job })

  span = @picked else return []
  if not @is_ready() { return [] }
  job = Job { chore, span }
  if refusal(job, @web) is some(why) { return [why] }
  @spider.head_for(@web, @web.near_ring(span))
  @job = job
  []
}

fn refusal(job: Job, silk: Web) -> Event? {
  if job.chore == :take_up or slack.spare(job.span, silk) > 0 { return none }
  :cannot_tighten(slack.has_loose_end(job.span, silk))
}

fn Game.finish_job(edit self, edit events: List<Event>) {
  // She only works where she's standing, and is still there afterward.
  proved require @spider.has_arrived()
  proved require @job is none or identical(@spider.position, @web.position(@spider.goal))
  claim @job is none and identical(@spider, old @spider) and identical(@thread, old @thread)
  claim old @job is not none or identical(self, old self)

  // The web changes by just that job, on just its span.
  claim before Web.take_up(silk, span) {
    identical(silk, old @web) and old @job == Job { chore: :take_up, span }
  }

  claim before Web.tighten(silk, span) {
    identical(silk, old @web) and old @job == Job { chore: :tighten, span }
  }

  claim if Web.take_up never called and Web.tighten never called { identical(@web, old @web) }
  claim if old @job is some(job) and job.chore == :take_up {
    rest = job.span.rest_of(old @web.strands)
    @web.strands == rest.filter(strand => is_connected(rest, @web.anchors, strand.from))
  } else {
    @web.strands.size + @spool.removed == old @web.strands.size + old @spool.removed
  }

  // What she removes counts toward the spool, and what falls doesn't.
  spec removed = match old @job {
    some(job) if job.chore == :take_up => job.span.strands.size
    some(job) => slack.spare(job.span, old @web)
    none => 0
  }

  claim @spool.removed == old @spool.removed + removed
  claim @web.strands.size + removed <= old @web.strands.size
  claim @spool.left == old @spool.left + (old @spool).gain_from(removed)
  claim @spool.spent == old @spool.spent and @spool.gained_overnight == old @spool.gained_overnight

  // If she does the job, it's the one to undo.
  claim if removed > 0 and old @job is some(job) {
    @before_last_job is some(before)
      and identical(before.web, old @web)
      and identical(before.spider, old @spider)
      and before.spool == old @spool
      and before.span == job.span
  } else {
    identical(@before_last_job, old @before_last_job)
  }

  job = @job else return
  @job = none

  // The rings may have moved apart since she was asked.
  if refusal(job, @web) is some(why) {
    events.push(why)
    return
  }

  @before_last_job = Checkpoint { web: @web, spool: @spool, spider: @spider, span: job.span }
  var left: Span? = none, fallen = List<Strand>()
  match job.chore {
    :take_up => fallen = @web.take_up(job.span)
    :tighten => left = @web.tighten(job.span)
  }

  @picked = still_there(if @picked == job.span { left } else { @picked }, @web)
  strands = job.span.strands.size - (left?.strands.size else 0)
  lengths = @spool.gain_from(strands)
  lost = @spool.made_from(strands) - lengths
  @spool.reel_in(strands)
  haul = Haul { chore: job.chore, strands, lengths, lost, odd_strands: @spool.odd_strands() }
  events.push(:reworked(haul, @spider.position, scraps(@web, fallen)))
}
