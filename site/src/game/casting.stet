// A thread, from her cast until it has stuck or missed.
part of game

// The silk is paid for here, before anyone knows whether the thread will stick.
pub fn Game.cast(edit self, aim: Aim) -> Bool {
  claim result == (is_free(old self) and not old @is_reworking and aim.lengths <= old @spool.left)
  claim if result {
    @spool.left == old @spool.left - aim.lengths and @spool.spent == old @spool.spent + aim.lengths
  } else {
    identical(self, old self)
  }

  claim if result { @thread?.lengths == aim.lengths }
  claim if result {
    @thread is some(floating)
      and floating.age == 0.0
      and identical(floating.tip, @web.position(@spider.goal))
  }

  claim identical(self, Game { ..old self, spool: @spool, thread: @thread })

  launched = Thread(@origin(), aim)
  if not @is_ready() or @is_reworking or not @spool.pay_out(aim.lengths) { return false }
  @thread = launched
  true
}

fn Game.float_thread(edit self, edit events: List<Event>) {
  // A thread only floats while she stands on her ring. It's tied to her, and it sets out from her.
  proved require @spider.has_arrived() and identical(@spider.position, @web.position(@spider.goal))
  proved require if @thread is some(waiting) and waiting.age == 0.0 {
    identical(waiting.tip, @spider.position)
  }

  claim before Thread.drift(drifting, origin, _) {
    identical(some(drifting), old @thread) and identical(origin, old @spider.position)
  }

  // It feels for the rings that are there now, from where she's standing.
  claim before Thread.feel_for_hold(_, origin, limbs, silk) {
    identical(origin, old @spider.position)
      and identical(limbs, (old @clearing).limbs())
      and identical(silk, old @web)
  }

  // It's tied to the first hold that it finds, and is only lost once it has floated for 2.8
  // seconds.
  claim after Thread.feel_for_hold(_, _, _, _) returned some(hold) {
    Game.make_fast(hold: hold) called
  }

  claim if old @thread is some(was) and Game.make_fast never called {
    (@thread is none) == (was.age + 1.0 / 120.0 >= 2.8)
  }

  claim old @thread is not none or identical(self, old self)
  claim if Game.make_fast never called { identical(@before_last_job, old @before_last_job) }

  var floating = @thread else return
  floating.drift(@origin(), @wind())
  found = floating.feel_for_hold(@origin(), @clearing.limbs(), @web)
  @thread = floating

  if found is some(hold) {
    @make_fast(hold, edit events)
  } else if floating.has_missed() {
    events.push(:missed(floating.lengths, floating.line(@origin())))
    @thread = none
  }
}

fn Game.make_fast(edit self, hold: Hold, edit events: List<Event>) {
  proved require if hold is :new_anchor(spot) {
    is_on_wood(@clearing.limbs(), spot) and not @web.bounds.excludes(spot)
  }

  proved require if hold is :old_knot(knot) { @web.has_silk_at(knot) }

  // The thread is spun into the web from her ring, to where it has stuck.
  claim before Web.spin(_, from, _, to) { from == old @spider.goal and identical(to, hold) }
  claim Web.spin.calls.size == if old @thread is none { 0 } else { 1 }
  claim @thread is none
  claim old @thread is none or @before_last_job is none
  claim if @web.is_reachable(old @spider.goal) and @web.is_reachable(old @spider.footing) {
    @spider.goal == old @spider.goal
  } else {
    @spider.goal == perch
  }

  floating = @thread else return
  end = match hold {
    :new_anchor(spot) => spot
    :old_knot(knot) => @web.position(knot)
  }

  bends = floating.bends(@origin(), end)
  post = @spider.goal
  damage = @web.spin(post, bends, hold)
  @thread = none

  // Going back to the web before her last job would now wipe this thread out.
  @before_last_job = none
  @picked = still_there(@picked, @web)
  @spider.head_for(@web, post)
  events.push(:stuck(end, hold is :new_anchor(_)))
  if not damage.snapped.is_empty() { events.push(tear(@web, damage)) }
}
