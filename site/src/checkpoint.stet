// How things stood just before her last job, which is what undoing it goes back to.
import ./geometry { is_past_edge }
import ./span { Span }
import ./spider { Spider }
import ./spool { Spool }
import ./thread { strands_per_length }
import ./web { Web, keeps_anchors }

// She's standing on the ring where she's about to work on `span`.
pub data Checkpoint { web: Web, spool: Spool, spider: Spider, span: Span }

// It keeps the rules that a game does, so it's safe to go back to.
pub spec fn Checkpoint.is_sound(self) -> Bool {
  @span.is_in(@web)
    and @web.is_reachable_ring(@spider.goal)
    and @spider.keeps_to(@web)
    and @spider.has_arrived()
    and identical(@spider.position, @web.position(@spider.goal))
    and identical(@web.bounds, geometry.in_sight)
    and not is_past_edge(@spider.position, 0.0)
    and @web.strands.size + @spool.removed <= @spool.spent * strands_per_length
}

// Since then the web has only moved and lost silk, and the spool has only gained by the job.
pub spec fn Checkpoint.leads_to(self, silk: Web, now: Spool) -> Bool {
  silk.anchors == @web.anchors
    and keeps_anchors(silk, @web)
    and silk.strands.size + now.removed <= @web.strands.size + @spool.removed
    and now.capacity == @spool.capacity
    and now.gained_overnight == @spool.gained_overnight
    and now.spent >= @spool.spent
    and now.removed > @spool.removed
    and now.gained_by_jobs >= @spool.gained_by_jobs
}
