// Taking back her last job, by going back to the checkpoint that `finish_job` left.
part of game

// If she has spent the lengths that the job gave, undoing it would make silk.
pub fn Game.has_job_to_undo(self) -> Bool {
  claim result
    == (@before_last_job is some(before)
      and @spool.gained_by_jobs - before.spool.gained_by_jobs <= @spool.left)

  // The claim says that the job's lengths are still on the spool, and this says that the old spool
  // could have paid for every cast since. They agree because the job is all that the spool has
  // gained since then (`Checkpoint.leads_to`), and each length is either left or spent.
  @before_last_job is some(before) and before.spool.covers(@spool)
}

pub fn Game.undo(edit self) -> List<Event> {
  spec is_done = is_free(old self) and old @is_reworking and old @has_job_to_undo()
  claim if not is_done { identical(self, old self) }
  claim if is_done and old @before_last_job is some(before) {
    identical(self, Game {
      ..old self,
      web: before.web,
      spool: @spool,
      spider: before.spider,
      picked: before.span,
      before_last_job: none,
    })
      and @spool.left == old @spool.left - (old @spool.gained_by_jobs - before.spool.gained_by_jobs)
      and @spool.removed == before.spool.removed
  }

  // It never gives her silk or refunds a cast, and never leaves her a smaller web.
  claim @spool.left <= old @spool.left and @spool.spent == old @spool.spent
  claim @web.strands.size >= old @web.strands.size and @web.anchors == old @web.anchors

  if not @is_ready() or not @is_reworking or not @has_job_to_undo() { return [] }
  before = @before_last_job.take() else panic("she has a job to undo")
  @web = before.web
  @spool.go_back_to(before.spool)
  @spider = before.spider
  @picked = before.span
  [:undone(@spider.position)]
}
