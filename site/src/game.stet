// One stay in a clearing. The page changes it only by the public methods here and in the parts.
// This file has the rules that always hold, her walks, and the tick that drives the rest.
part game/casting, game/jobs, game/undoing, game/tears, game/evenings, proofs/game

import random
import ./checkpoint { Checkpoint }
import ./clearing { Clearing, Evening, last_evening }
import ./dusk { Dusk, are_on_silk, follows, worth }
import ./event { Event, Haul, Scrap }
import ./geometry { Point, is_past_edge }
import ./insect
import ./job { Chore, Job }
import ./slack
import ./span { Span }
import ./spider { Spider }
import ./spool { Spool }
import ./strands { KnotId, Strand, is_connected }
import ./thread { Aim, Thread, is_on_wood, strands_per_length }
import ./web { Damage, Hold, Web, keeps_anchors, perch }

// The game moves in fixed ticks, so that it plays the same on any screen.
pub const tick_seconds: F64 = thread.step_seconds
const sways_per_tick = 3

// She spins in the afternoon, the insects come at dusk, and at night the evening is counted up.
pub type Phase = afternoon | dusk | night

pub type Game {
  pub readonly clearing: Clearing,
  pub readonly spool: Spool,
  pub readonly web: Web,
  pub readonly spider: Spider,
  pub readonly thread: Thread? = none,
  pub readonly is_reworking: Bool = false,
  pub readonly picked: Span? = none,
  pub readonly job: Job? = none,
  pub readonly seconds: F64 = 0.0,
  pub readonly phase: Phase = :afternoon,
  // Whether dusk has been asked for, and is waiting for her thread or her job.
  pub readonly is_dusk_due: Bool = false,
  pub readonly evening: Evening = 1,
  pub readonly dusk: Dusk = Dusk([]),
  before_last_job: Checkpoint? = none,
  earlier_supper: Size = 0,
  rng: random.Rng,
}
  // Silk: what's in the clearing, and what she has removed, is never more than she has paid for.
  claim @web.strands.size + strands_in(@thread) + @spool.removed
    <= @spool.spent * strands_per_length
  // She has one spool, and it has gained no more than the nights and her jobs have earned.
  claim @spool.capacity == @clearing.silk
  claim @spool.gained_overnight <= 10 * (@evening - 1) + 2 * @earlier_supper
  claim @spool.left + @spool.spent <= @clearing.silk + @spool.gained_overnight + @spool.removed / 4
  // Nothing that happens to a thread gives its silk back, or costs any more.
  claim every method except [cast, sleep, tick, finish_job, undo] { @spool == old @spool }
  claim every method except [tick, finish_job, undo] { @spool.removed == old @spool.removed }
  // Only sleep brings a new day.
  claim every method except [sleep] { @evening == old @evening and Int(@phase) >= Int(old @phase) }
  // Only asking, or a tick, ends the afternoon.
  claim every method except [wait_for_dusk, tick, begin_dusk] {
    old @phase != :afternoon or @phase == :afternoon
  }
  // A request for dusk is only made by asking, and lasts just until the afternoon ends.
  claim every method except [wait_for_dusk] { old @is_dusk_due or not @is_dusk_due }
  claim every method {
    if old @is_dusk_due and @phase == :afternoon { @is_dusk_due }
  }
  claim @phase == :afternoon or not @is_dusk_due
  // Casting: the point that she casts from is connected to her perch, and so is her way there.
  claim is_connected(@web.strands, [perch], @spider.goal)
  claim @spider.keeps_to(@web)
  // Only a cast puts a thread in the air, and she keeps to that ring until the thread is down.
  claim @thread is none or @phase == :afternoon
  claim every method except [cast] {
    if @thread is some(floating) {
      old @thread?.lengths == floating.lengths and @spider.goal == old @spider.goal
    }
  }
  // Reworking is only on in the afternoon, and only a whole span that she can get to is picked.
  claim @phase == :afternoon or not @is_reworking
  claim if @picked is some(span) { @is_reworking and span.is_in(@web) }
  // Jobs: she has one at a time, in the afternoon, and does it from where it can't cut her off.
  claim if @job is some(job) {
    @phase == :afternoon and @thread is none and job.is_safe_from(@spider.goal, @web)
  }
  claim every method except [start_job] {
    if @job is some(job) {
      old @job is some(was) and job.chore == was.chore and job.span.strands == was.span.strands
    }
  }
  // Undoing: the chance doesn't outlast the afternoon, and picking, walking and tears don't end it.
  claim if @before_last_job is some(before) {
    @phase == :afternoon and before.is_sound() and before.leads_to(@web, @spool)
  }
  claim every method except [
    undo,
    wait_for_dusk,
    tick,
    begin_dusk,
    float_thread,
    make_fast,
    finish_job,
  ] { identical(@before_last_job, old @before_last_job) }
  // Anchors: the perch is at the tip of its bough, the others are on wood too, and all stay put.
  claim identical(@web.position(perch), @clearing.perch())
  claim every anchor in @web.anchors {
    anchor == perch or is_on_wood(@clearing.limbs(), @web.position(anchor))
  }
  claim every method { @clearing == old @clearing and keeps_anchors(old @web, @web) }
  // Sight: a ring on any knot would show whole, so all of the silk is in the picture. So is she.
  claim identical(@web.bounds, geometry.in_sight)
  claim every knot in @web.knots { not is_past_edge(knot.position, 9.5) }
  claim not is_past_edge(@spider.position, 0.0)
  // No catch is left hanging in the air.
  claim @phase == :afternoon or are_on_silk(@dusk.insects, @web)
  // Supper: it only grows as she hunts, and an evening keeps its insects until she sleeps.
  claim if @phase == :afternoon { worth(@dusk.insects) == 0 }
  claim every method except [tick, hunt] { supper_of(self) == supper_of(old self) }
  claim every method { supper_of(self) >= supper_of(old self) }
  claim every method except [sleep] {
    @earlier_supper == old @earlier_supper
      and if old @phase != :afternoon { follows(old @dusk.insects, @dusk.insects) }
  }

// The claims use this and not `is_ready`, so that a slip there would break them.
spec fn is_free(stay: Game) -> Bool {
  stay.phase == :afternoon and stay.thread is none and stay.job is none
}

spec fn supper_of(stay: Game) -> Int { stay.earlier_supper + worth(stay.dusk.insects) }

spec fn strands_in(floating: Thread?) -> Int { (floating?.lengths else 0) * strands_per_length }

pub fn Game.new(clearing: Clearing, seed: Int) -> Game {
  claim result.clearing == clearing and result.spool.left == clearing.silk
  claim result.evening == 1 and result.is_ready() and result.web.strands.is_empty()
  claim supper_of(result) == 0 and not result.is_dusk_due and not result.is_reworking
  claim result.spool.removed == 0 and result.before_last_job is none

  silk = Web(clearing.perch(), bounds: geometry.in_sight)
  Game {
    clearing,
    spool: Spool(clearing.silk),
    spider: Spider(silk),
    web: silk,
    rng: random.new(seed),
  }
}

pub fn Game.wind(self) -> Point { @clearing.breeze.at(@seconds) }

pub fn Game.origin(self) -> Point { @web.position(@spider.goal) }

// Whether the spider is free to walk, to cast or to start a job.
pub fn Game.is_ready(self) -> Bool { @phase == :afternoon and @thread is none and @job is none }

pub fn Game.walk_to(edit self, knot: KnotId) -> Bool {
  claim result == (is_free(old self) and old @web.is_reachable_ring(knot))
  claim if result { @spider.goal == knot } else { identical(@spider, old @spider) }
  claim identical(self, Game { ..old self, spider: @spider })

  if not @is_ready() or not @web.reachable_rings().has(knot) { return false }
  @spider.head_for(@web, knot)
  true
}

pub fn Game.tick(edit self) -> List<Event> {
  // The afternoon ends just when she has no thread or job, and has either asked for dusk or has no
  // silk left on her spool or at her perch, and no job to undo.
  claim if old @phase == :afternoon {
    has_none = @spool.left == 0 and not any strand in @web.strands { strand.touches(perch) }
    is_due = old @is_dusk_due or (has_none and not @has_job_to_undo())
    (@phase != :afternoon) == (is_due and @thread is none and @job is none)
  }

  // Dusk never takes an undo from her unasked, whether the job is an old one or has just ended.
  claim if old @phase == :afternoon and not old @is_dusk_due and @phase != :afternoon {
    @spool.removed == old @spool.removed and (not old @has_job_to_undo() or Game.make_fast called)
  }

  // A job is done as soon as she gets there, and the spool only changes as one ends.
  claim @job is none or not @spider.has_arrived()
  claim @spool == old @spool or (old @job is not none and @job is none)
  claim @spool.spent == old @spool.spent and @spool.gained_overnight == old @spool.gained_overnight

  // Only a job that removes silk becomes the last, and only dusk or a thread ends the chance.
  claim if @phase == :afternoon and @spool.removed != old @spool.removed {
    @has_job_to_undo() and @before_last_job?.spool == old @spool
  }

  claim if @phase == :afternoon and @spool.removed == old @spool.removed and old @thread is none {
    identical(@before_last_job, old @before_last_job)
  }

  var events = List<Event>()
  @seconds += tick_seconds
  for _ in 0..sways_per_tick { @sway(edit events) }
  @spider.run(@web, tick_seconds)
  origin = @origin()
  if edit @thread is some(floating) { floating.wait_at(origin) }
  if @spider.has_arrived() { @float_thread(edit events) }
  if @spider.has_arrived() { @finish_job(edit events) }
  if @is_ready() and (@is_dusk_due or @has_no_move()) { events += @begin_dusk() }
  if @phase == :dusk { @hunt(edit events) }
  events
}
