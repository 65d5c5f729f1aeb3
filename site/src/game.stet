// One stay in a clearing. The page changes it only by the public methods here.
import random
import ./checkpoint { Checkpoint }
import ./clearing { Clearing, Evening, last_evening }
import ./dusk { Dusk, are_on_silk, follows, worth }
import ./event { Event, Haul, Scrap }
import ./geometry { Point, is_past_edge }
import ./insect
import ./job { Chore, Job }
import ./slack
import ./span { Span }
import ./spider { Spider }
import ./spool { Spool }
import ./strands { KnotId, Strand, is_connected }
import ./thread { Aim, Thread, is_on_wood, strands_per_length }
import ./web { Damage, Hold, Web, keeps_anchors, perch }

// The game moves in fixed ticks, so that it plays the same on any screen.
pub const tick_seconds: F64 = thread.step_seconds
const sways_per_tick = 3

// Overnight she makes a little silk whatever happens, and more from what she ate.
pub const silk_per_night = 10
pub const silk_per_bite = 2

// She spins in the afternoon, the insects come at dusk, and at night the evening is counted up.
pub type Phase = afternoon | dusk | night

pub type Game {
  pub readonly clearing: Clearing,
  pub readonly spool: Spool,
  pub readonly web: Web,
  pub readonly spider: Spider,
  pub readonly thread: Thread? = none,
  pub readonly is_reworking: Bool = false,
  pub readonly picked: Span? = none,
  pub readonly job: Job? = none,
  pub readonly seconds: F64 = 0.0,
  pub readonly phase: Phase = :afternoon,
  // Whether dusk has been asked for, and is waiting for her thread or her job.
  pub readonly is_dusk_due: Bool = false,
  pub readonly evening: Evening = 1,
  pub readonly dusk: Dusk = Dusk([]),
  before_last_job: Checkpoint? = none,
  earlier_supper: Size = 0,
  rng: random.Rng,
}
  // Silk: what's in the clearing, and what she has removed, is never more than she has paid for.
  claim @web.strands.size + strands_in(@thread) + @spool.removed
    <= @spool.spent * strands_per_length
  // She has one spool, and it has gained no more than the nights and her jobs have earned.
  claim @spool.capacity == @clearing.silk
  claim @spool.gained_overnight <= 10 * (@evening - 1) + 2 * @earlier_supper
  claim @spool.left + @spool.spent <= @clearing.silk + @spool.gained_overnight + @spool.removed / 4
  // Nothing that happens to a thread gives its silk back, or costs any more.
  claim every method except [cast, sleep, tick, finish_job, undo] { @spool == old @spool }
  claim every method except [tick, finish_job, undo] { @spool.removed == old @spool.removed }
  // Only sleep brings a new day.
  claim every method except [sleep] { @evening == old @evening and Int(@phase) >= Int(old @phase) }
  // Only asking, or a tick, ends the afternoon.
  claim every method except [wait_for_dusk, tick] {
    old @phase != :afternoon or @phase == :afternoon
  }
  // A request for dusk is only made by asking, and lasts just until the afternoon ends.
  claim every method except [wait_for_dusk] { old @is_dusk_due or not @is_dusk_due }
  claim every method {
    if old @is_dusk_due and @phase == :afternoon { @is_dusk_due }
  }
  claim @phase == :afternoon or not @is_dusk_due
  // Casting: the point that she casts from is connected to her perch, and so is her way there.
  claim is_connected(@web.strands, [perch], @spider.goal)
  claim @spider.keeps_to(@web)
  // Only a cast puts a thread in the air, and she keeps to that ring until the thread is down.
  claim @thread is none or @phase == :afternoon
  claim every method except [cast] {
    if @thread is some(floating) {
      old @thread?.lengths == floating.lengths and @spider.goal == old @spider.goal
    }
  }
  // Reworking is only on in the afternoon, and only a whole span that she can get to is picked.
  claim @phase == :afternoon or not @is_reworking
  claim if @picked is some(span) { @is_reworking and span.is_in(@web) }
  // Jobs: she has one at a time, in the afternoon, and does it from where it can't cut her off.
  claim if @job is some(job) {
    @phase == :afternoon and @thread is none and job.is_safe_from(@spider.goal, @web)
  }
  claim every method except [start_job] {
    if @job is some(job) {
      old @job is some(was) and job.chore == was.chore and job.span.strands == was.span.strands
    }
  }
  // Undoing: the chance doesn't outlast the afternoon, and picking, walking and tears don't end it.
  claim if @before_last_job is some(before) {
    @phase == :afternoon and before.is_sound() and before.leads_to(@web, @spool)
  }
  claim every method except [undo, wait_for_dusk, tick, float_thread, make_fast, finish_job] {
    identical(@before_last_job, old @before_last_job)
  }
  // Anchors: the perch is at the tip of its bough, the others are on wood too, and all stay put.
  claim identical(@web.position(perch), @clearing.perch())
  claim every anchor in @web.anchors {
    anchor == perch or is_on_wood(@clearing.limbs(), @web.position(anchor))
  }
  claim every method { @clearing == old @clearing and keeps_anchors(old @web, @web) }
  // Sight: a ring on any knot would show whole, so all of the silk is in the picture. So is she.
  claim identical(@web.bounds, geometry.in_sight)
  claim every knot in @web.knots { not is_past_edge(knot.position, 9.5) }
  claim not is_past_edge(@spider.position, 0.0)
  // No catch is left hanging in the air.
  claim @phase == :afternoon or are_on_silk(@dusk.insects, @web)
  // Supper: it only grows as she hunts, and an evening keeps its insects until she sleeps.
  claim if @phase == :afternoon { worth(@dusk.insects) == 0 }
  claim every method except [tick, hunt] { supper_of(self) == supper_of(old self) }
  claim every method { supper_of(self) >= supper_of(old self) }
  claim every method except [sleep] {
    @earlier_supper == old @earlier_supper
      and if old @phase != :afternoon { follows(old @dusk.insects, @dusk.insects) }
  }

// The claims use this and not `is_ready`, so that a slip there would break them.
spec fn is_free(stay: Game) -> Bool {
  stay.phase == :afternoon and stay.thread is none and stay.job is none
}

spec fn supper_of(stay: Game) -> Int { stay.earlier_supper + worth(stay.dusk.insects) }

spec fn strands_in(floating: Thread?) -> Int { (floating?.lengths else 0) * strands_per_length }

pub fn Game.new(clearing: Clearing, seed: Int) -> Game {
  claim result.clearing == clearing and result.spool.left == clearing.silk
  claim result.evening == 1 and result.is_ready() and result.web.strands.is_empty()
  claim supper_of(result) == 0 and not result.is_dusk_due and not result.is_reworking
  claim result.spool.removed == 0 and result.before_last_job is none

  silk = Web(clearing.perch(), bounds: geometry.in_sight)
  Game {
    clearing,
    spool: Spool(clearing.silk),
    spider: Spider(silk),
    web: silk,
    rng: random.new(seed),
  }
}

pub fn Game.wind(self) -> Point { @clearing.breeze.at(@seconds) }

pub fn Game.origin(self) -> Point { @web.position(@spider.goal) }

// Whether the spider is free to walk, to cast or to start a job.
pub fn Game.is_ready(self) -> Bool { @phase == :afternoon and @thread is none and @job is none }

// Whether she has nothing to cast, and nothing to take up.
pub fn Game.is_out_of_silk(self) -> Bool { @spool.left == 0 and not @web.has_silk_at(perch) }

pub fn Game.is_over(self) -> Bool { @phase == :night and @evening == last_evening }

pub fn Game.supper(self) -> Size {
  claim result == supper_of(self)

  @earlier_supper + @dusk.supper()
}

// The silk that she'll have gained by the morning.
pub fn Game.new_silk(self) -> Size {
  claim @spool.left + result == min(@spool.left + 10 + 2 * worth(@dusk.insects), @clearing.silk)

  @spool.room_for(silk_per_night + silk_per_bite * @dusk.supper())
}

pub fn Game.walk_to(edit self, knot: KnotId) -> Bool {
  claim result == (is_free(old self) and old @web.is_reachable_ring(knot))
  claim if result { @spider.goal == knot } else { identical(@spider, old @spider) }
  claim identical(self, Game { ..old self, spider: @spider })

  if not @is_ready() or not @web.reachable_rings().has(knot) { return false }
  @spider.head_for(@web, knot)
  true
}

// The silk is paid for here, before anyone knows whether the thread will stick.
pub fn Game.cast(edit self, aim: Aim) -> Bool {
  claim result == (is_free(old self) and not old @is_reworking and aim.lengths <= old @spool.left)
  claim if result {
    @spool.left == old @spool.left - aim.lengths and @spool.spent == old @spool.spent + aim.lengths
  } else {
    identical(self, old self)
  }

  claim if result { @thread?.lengths == aim.lengths }
  claim if result {
    @thread is some(floating)
      and floating.age == 0.0
      and identical(floating.tip, @web.position(@spider.goal))
  }

  claim identical(self, Game { ..old self, spool: @spool, thread: @thread })

  launched = Thread(@origin(), aim)
  if not @is_ready() or @is_reworking or not @spool.pay_out(aim.lengths) { return false }
  @thread = launched
  true
}

pub fn Game.toggle_reworking(edit self) {
  spec is_on = old @phase == :afternoon and not old @is_reworking
  claim identical(self, Game { ..old self, is_reworking: is_on, picked: none })

  @is_reworking = @phase == :afternoon and not @is_reworking
  @picked = none
}

pub fn Game.pick(edit self, take wanted: Span?) {
  // Picking costs nothing.
  claim identical(self, Game { ..old self, picked: @picked })
  claim if @is_reworking and old wanted is some(span) and span.is_in(@web) { @picked == span }

  if @is_reworking { @picked = still_there(wanted, @web) }
}

fn still_there(picked: Span?, silk: Web) -> Span? { (try picked).found_in(silk) }

// She sets out for the picked span, and `finish_job` does the work when she gets there.
pub fn Game.start_job(edit self, chore: Chore) -> List<Event> {
  claim if is_free(old self)
      and old @picked is some(span)
      and (chore == :take_up or slack.spare(span, old @web) > 0) {
    @job == Job { chore, span } and span.knots().has(@spider.goal)
  } else {
    identical(self, old self)
  }

  claim identical(self, Game { ..old self, spider: @spider, job: @job })

  span = @picked else return []
  if not @is_ready() { return [] }
  job = Job { chore, span }
  if refusal(job, @web) is some(why) { return [why] }
  @spider.head_for(@web, @web.near_ring(span))
  @job = job
  []
}

fn refusal(job: Job, silk: Web) -> Event? {
  if job.chore == :take_up or slack.spare(job.span, silk) > 0 { return none }
  :cannot_tighten(slack.has_loose_end(job.span, silk))
}

// If she has spent the lengths that the job gave, undoing it would make silk.
pub fn Game.has_job_to_undo(self) -> Bool {
  claim result
    == (@before_last_job is some(before)
      and @spool.gained_by_jobs - before.spool.gained_by_jobs <= @spool.left)

  @before_last_job is some(before) and before.spool.covers(@spool)
}

pub fn Game.undo(edit self) -> List<Event> {
  spec is_done = is_free(old self) and old @is_reworking and old @has_job_to_undo()
  claim if not is_done { identical(self, old self) }
  claim if is_done and old @before_last_job is some(before) {
    identical(self, Game {
      ..old self,
      web: before.web,
      spool: @spool,
      spider: before.spider,
      picked: before.span,
      before_last_job: none,
    })
      and @spool.left == old @spool.left - (old @spool.gained_by_jobs - before.spool.gained_by_jobs)
      and @spool.removed == before.spool.removed
  }

  // It never gives her silk or refunds a cast, and never leaves her a smaller web.
  claim @spool.left <= old @spool.left and @spool.spent == old @spool.spent
  claim @web.strands.size >= old @web.strands.size and @web.anchors == old @web.anchors

  if not @is_ready() or not @is_reworking or not @has_job_to_undo() { return [] }
  before = @before_last_job.take() else panic("she has a job to undo")
  @web = before.web
  @spool.go_back_to(before.spool)
  @spider = before.spider
  @picked = before.span
  [:undone(@spider.position)]
}

pub fn Game.wait_for_dusk(edit self) -> List<Event> {
  claim if is_free(old self) {
    @phase == :dusk
  } else {
    identical(self, Game { ..old self, is_dusk_due: old @phase == :afternoon })
  }

  // Asking never costs her a thread, a job, or any of the web.
  claim identical(@thread, old @thread) and @job == old @job and identical(@web, old @web)

  if @phase != :afternoon { return [] }
  @is_dusk_due = not @is_ready()
  if @is_dusk_due { return [] }
  @phase = :dusk
  @is_reworking = false
  @picked = none
  @before_last_job = none
  @dusk = Dusk(insect.hatch(@clearing.swarms(@evening), edit @rng))
  [:dusk_fell]
}

// The web stays as the evening left it.
pub fn Game.sleep(edit self) {
  claim if old @phase == :night and old @evening < 3 {
    @spool.left == min(old @spool.left + 10 + 2 * worth(old @dusk.insects), @clearing.silk)
      and @evening == old @evening + 1
      and @phase == :afternoon
  } else {
    identical(self, old self)
  }

  claim identical(@web, old @web) and @spool.spent == old @spool.spent

  if @phase != :night or @is_over() { return }
  @spool.wind_on(@new_silk())
  @earlier_supper += @dusk.supper()
  @dusk = Dusk([])
  @evening += 1
  @phase = :afternoon
}

pub fn Game.tick(edit self) -> List<Event> {
  // The afternoon ends just when she has no thread or job, and has either asked for dusk or has no
  // silk left on her spool or at her perch, and no job to undo.
  claim if old @phase == :afternoon {
    has_none = @spool.left == 0 and not any strand in @web.strands { strand.touches(perch) }
    is_due = old @is_dusk_due or (has_none and not @has_job_to_undo())
    (@phase != :afternoon) == (is_due and @thread is none and @job is none)
  }

  // Dusk never takes an undo from her unasked, whether the job is an old one or has just ended.
  claim if old @phase == :afternoon and not old @is_dusk_due and @phase != :afternoon {
    @spool.removed == old @spool.removed and (not old @has_job_to_undo() or Game.make_fast called)
  }

  // A job is done as soon as she gets there, and the spool only changes as one ends.
  claim @job is none or not @spider.has_arrived()
  claim @spool == old @spool or (old @job is not none and @job is none)
  claim @spool.spent == old @spool.spent and @spool.gained_overnight == old @spool.gained_overnight

  // Only a job that removes silk becomes the last, and only dusk or a thread ends the chance.
  claim if @phase == :afternoon and @spool.removed != old @spool.removed {
    @has_job_to_undo() and @before_last_job?.spool == old @spool
  }

  claim if @phase == :afternoon and @spool.removed == old @spool.removed and old @thread is none {
    identical(@before_last_job, old @before_last_job)
  }

  var events = List<Event>()
  @seconds += tick_seconds
  for _ in 0..sways_per_tick { @sway(edit events) }
  @spider.run(@web, tick_seconds)
  origin = @origin()
  if edit @thread is some(floating) { floating.wait_at(origin) }
  if @spider.has_arrived() { @float_thread(edit events) }
  if @spider.has_arrived() { @finish_job(edit events) }
  has_no_move = @is_out_of_silk() and not @has_job_to_undo()
  if @is_ready() and (@is_dusk_due or has_no_move) { events += @wait_for_dusk() }
  if @phase == :dusk { @hunt(edit events) }
  events
}

fn Game.hunt(edit self, edit events: List<Event>) {
  proved require @phase == :dusk

  // She only eats where she's standing.
  claim before Dusk.eat_at(_, silk, knot, _) {
    identical(silk, old @web) and old @spider.has_arrived() and knot == old @spider.goal
  }

  // Night doesn't fall on a catch that she could get to.
  claim if @phase == :night {
    every bug in @dusk.insects {
      if bug.fate is :stuck(knot) { not @web.is_reachable(knot) }
    }
  }

  @dusk.advance(@web, tick_seconds, edit events)
  if @spider.has_arrived() {
    @dusk.eat_at(@web, @spider.goal, edit events)
    if @dusk.next_meal(@web, @spider.position) is some(meal) { @spider.head_for(@web, meal) }
  }

  if @dusk.is_over(@web) {
    @phase = :night
    @spider.head_for(@web, perch)
    events.push(:night_fell)
  }
}

fn Game.sway(edit self, edit events: List<Event>) {
  // She gives up her ring, or her thread, only if she has been cut off. With a job, she may make
  // for its span's other ring.
  claim if @web.is_reachable(old @spider.goal) and @web.is_reachable(old @spider.footing) {
    identical(@thread, old @thread)
      and (@spider.goal == old @spider.goal
        or @job is some(job) and job.span.knots().has(@spider.goal))
  } else {
    @spider.goal == perch and @job is none
  }

  // Only a tear makes her drop a job.
  claim if @web.strands == old @web.strands { @job == old @job }

  wind = @wind()
  damage = @web.sway(@dusk.loads() + [@spider.load()], wind)
  if damage.snapped.is_empty() { return }

  // Her way may be broken. If she has to leave her post, she lets go of the thread.
  post = @spider.goal
  is_sent_home = not @web.is_reachable(post) or not @web.is_reachable(@spider.footing)
  @spider.head_for(@web, post)
  if @spider.goal != post { @thread = none }
  @picked = still_there(@picked, @web)
  events.push(tear(@web, damage))

  // The tear may have left her ring hanging by the very span that she's to remove.
  if @job is some(job) {
    @job = if is_sent_home { none } else { job.found_in(@web) }
    match @job {
      some(kept) => @spider.head_for(@web, @web.near_ring(kept.span))
      none => events.push(:job_dropped)
    }
  }

  if @phase != :afternoon { @dusk.suffer(@web, damage, edit events) }
}

fn Game.float_thread(edit self, edit events: List<Event>) {
  // A thread only floats while she stands on her ring. It's tied to her, and it sets out from her.
  proved require @spider.has_arrived() and identical(@spider.position, @web.position(@spider.goal))
  proved require if @thread is some(waiting) and waiting.age == 0.0 {
    identical(waiting.tip, @spider.position)
  }

  claim before Thread.drift(drifting, origin, _) {
    identical(some(drifting), old @thread) and identical(origin, old @spider.position)
  }

  // It feels for the rings that are there now, from where she's standing.
  claim before Thread.feel_for_hold(_, origin, limbs, silk) {
    identical(origin, old @spider.position)
      and identical(limbs, (old @clearing).limbs())
      and identical(silk, old @web)
  }

  // It's tied to the first hold that it finds, and is only lost once it has floated for 2.8
  // seconds.
  claim after Thread.feel_for_hold(_, _, _, _) returned some(hold) {
    Game.make_fast(hold: hold) called
  }

  claim if old @thread is some(was) and Game.make_fast never called {
    (@thread is none) == (was.age + 1.0 / 120.0 >= 2.8)
  }

  claim old @thread is not none or identical(self, old self)
  claim if Game.make_fast never called { identical(@before_last_job, old @before_last_job) }

  var floating = @thread else return
  floating.drift(@origin(), @wind())
  found = floating.feel_for_hold(@origin(), @clearing.limbs(), @web)
  @thread = floating

  if found is some(hold) {
    @make_fast(hold, edit events)
  } else if floating.has_missed() {
    events.push(:missed(floating.lengths, floating.line(@origin())))
    @thread = none
  }
}

fn Game.make_fast(edit self, hold: Hold, edit events: List<Event>) {
  proved require if hold is :new_anchor(spot) {
    is_on_wood(@clearing.limbs(), spot) and not @web.bounds.excludes(spot)
  }

  proved require if hold is :old_knot(knot) { @web.has_silk_at(knot) }

  // The thread is spun into the web from her ring, to where it has stuck.
  claim before Web.spin(_, from, _, to) { from == old @spider.goal and identical(to, hold) }
  claim Web.spin.calls.size == if old @thread is none { 0 } else { 1 }
  claim @thread is none
  claim old @thread is none or @before_last_job is none
  claim if @web.is_reachable(old @spider.goal) and @web.is_reachable(old @spider.footing) {
    @spider.goal == old @spider.goal
  } else {
    @spider.goal == perch
  }

  floating = @thread else return
  end = match hold {
    :new_anchor(spot) => spot
    :old_knot(knot) => @web.position(knot)
  }

  bends = floating.bends(@origin(), end)
  post = @spider.goal
  damage = @web.spin(post, bends, hold)
  @thread = none

  // Going back to the web before her last job would now wipe this thread out.
  @before_last_job = none
  @picked = still_there(@picked, @web)
  @spider.head_for(@web, post)
  events.push(:stuck(end, hold is :new_anchor(_)))
  if not damage.snapped.is_empty() { events.push(tear(@web, damage)) }
}

fn Game.finish_job(edit self, edit events: List<Event>) {
  // She only works where she's standing, and is still there afterward.
  proved require @spider.has_arrived()
  proved require @job is none or identical(@spider.position, @web.position(@spider.goal))
  claim @job is none and identical(@spider, old @spider) and identical(@thread, old @thread)
  claim old @job is not none or identical(self, old self)

  // The web changes by just that job, on just its span.
  claim before Web.take_up(silk, span) {
    identical(silk, old @web) and old @job == Job { chore: :take_up, span }
  }

  claim before Web.tighten(silk, span) {
    identical(silk, old @web) and old @job == Job { chore: :tighten, span }
  }

  claim if Web.take_up never called and Web.tighten never called { identical(@web, old @web) }
  claim if old @job is some(job) and job.chore == :take_up {
    rest = job.span.rest_of(old @web.strands)
    @web.strands == rest.filter(strand => is_connected(rest, @web.anchors, strand.from))
  } else {
    @web.strands.size + @spool.removed == old @web.strands.size + old @spool.removed
  }

  // What she removes counts toward the spool, and what falls doesn't.
  spec removed = match old @job {
    some(job) if job.chore == :take_up => job.span.strands.size
    some(job) => slack.spare(job.span, old @web)
    none => 0
  }

  claim @spool.removed == old @spool.removed + removed
  claim @web.strands.size + removed <= old @web.strands.size
  claim @spool.left == old @spool.left + (old @spool).gain_from(removed)
  claim @spool.spent == old @spool.spent and @spool.gained_overnight == old @spool.gained_overnight

  // If she does the job, it's the one to undo.
  claim if removed > 0 and old @job is some(job) {
    @before_last_job is some(before)
      and identical(before.web, old @web)
      and identical(before.spider, old @spider)
      and before.spool == old @spool
      and before.span == job.span
  } else {
    identical(@before_last_job, old @before_last_job)
  }

  job = @job else return
  @job = none

  // The rings may have moved apart since she was asked.
  if refusal(job, @web) is some(why) {
    events.push(why)
    return
  }

  @before_last_job = Checkpoint { web: @web, spool: @spool, spider: @spider, span: job.span }
  var left: Span? = none, fallen = List<Strand>()
  match job.chore {
    :take_up => fallen = @web.take_up(job.span)
    :tighten => left = @web.tighten(job.span)
  }

  @picked = still_there(if @picked == job.span { left } else { @picked }, @web)
  strands = job.span.strands.size - (left?.strands.size else 0)
  lengths = @spool.gain_from(strands)
  lost = @spool.made_from(strands) - lengths
  @spool.reel_in(strands)
  haul = Haul { chore: job.chore, strands, lengths, lost, odd_strands: @spool.odd_strands() }
  events.push(:reworked(haul, @spider.position, scraps(@web, fallen)))
}

// The web and the spool are just as they were, so the same holds however often that's repeated.
pub proof fn undoing_at_once_changes_nothing(stay: Game) {
  claim if stay.is_reworking
      and stay.spider.has_arrived()
      and identical(stay.spider.position, stay.web.position(stay.spider.goal))
      and with_job_finished(stay) returns done
      and done.spool.removed != stay.spool.removed
      and with_job_undone(done) returns after {
    identical(after.web, stay.web) and after.spool == stay.spool
  }
}

// A claim can't call a method that edits, so the one above goes through these two.
fn with_job_finished(stay: Game) -> Game {
  proved require stay.spider.has_arrived()
  proved require identical(stay.spider.position, stay.web.position(stay.spider.goal))

  var after = copy stay, events = List<Event>()
  after.finish_job(edit events)
  after
}

fn with_job_undone(stay: Game) -> Game {
  var after = copy stay
  _ = after.undo()
  after
}

fn tear(silk: Web, damage: Damage) -> Event {
  :torn(scraps(silk, damage.snapped), scraps(silk, damage.fallen))
}

fn scraps(silk: Web, lost: [Strand]) -> List<Scrap> {
  lost.map(strand => Scrap { from: silk.position(strand.from), to: silk.position(strand.to) })
}
