// Why a job that's undone straight away leaves no trace.
part of game

// The web and the spool are just as they were, so the same holds however often that's repeated.
pub proof fn undoing_at_once_changes_nothing(stay: Game) {
  claim if stay.is_reworking
      and stay.spider.has_arrived()
      and identical(stay.spider.position, stay.web.position(stay.spider.goal))
      and with_job_finished(stay) returns done
      and done.spool.removed != stay.spool.removed
      and with_job_undone(done) returns after {
    identical(after.web, stay.web) and after.spool == stay.spool
  }
}

// A claim can't call a method that edits, so the one above goes through these two.
fn with_job_finished(stay: Game) -> Game {
  proved require stay.spider.has_arrived()
  proved require identical(stay.spider.position, stay.web.position(stay.spider.goal))

  var after = copy stay, events = List<Event>()
  after.finish_job(edit events)
  after
}

fn with_job_undone(stay: Game) -> Game {
  var after = copy stay
  _ = after.undo()
  after
}
