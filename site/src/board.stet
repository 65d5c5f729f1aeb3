// Everything in the picture that moves.
import ./aiming
import ./creatures
import ./drifting { Drifting }
import ./dusk { place_of }
import ./geometry { height, width }
import ./paths
import ./picked
import ./play
import ./thread
import ./visitors { Haunt, SwarmLabel, Visitor }
import ./web { Web }

pub view Board() {
  live game = play.current
  live can_cast = @game.is_ready() and not @game.is_reworking and @game.spool.left > 0
  live swarms = if @game.phase == :afternoon { @game.clearing.swarms(@game.evening) } else { [] }

  <svg
    class="board"
    class.ready={@game.is_ready()}
    class.picking={aiming.lit_ring is not none}
    class.reworking={@game.is_reworking}
    viewBox="0 0 {width} {height}"
    role="img"
    aria-label="The clearing"
    on.pointerdown={aiming.pointer_down(event)}
    on.pointermove={aiming.pointer_move(event)}
    on.pointerup={aiming.pointer_up(event)}
    on.pointerleave={aiming.pointer_leave()}
    on.pointercancel={aiming.call_off()}
  >
    for i, swarm in @swarms key i { <Haunt swarm={swarm}/> }
    <Silk silk={@game.web}/>
    if @game.thread is some(floating) {
      <path class="floating" d={paths.line(floating.line(@game.origin()))}/>
      <circle class="glue" r="3" transform={paths.moved_to(floating.tip)}/>
    }
    if @game.picked is some(span) { <picked.Marks silk={@game.web} span={span}/> }
    <Rings silk={@game.web}/>
    for i, swarm in @swarms key i { <SwarmLabel swarm={swarm}/> }
    if @can_cast and aiming.lit_ring is none { <Forecast/> }
    for bug in @game.dusk.insects { <Visitor bug={bug} spot={place_of(bug, @game.web)}/> }
    if @game.spider.is_retreating {
      <path class="dragline" d={paths.line([@game.spider.position, @game.origin()])}/>
    }
    <creatures.Weaver her={@game.spider} seconds={@game.seconds}/>
    <Drifting sky={play.sky} wind={@game.wind()}/>
  </svg>
}

type Look = cut_off | easy | taut | straining

table look_of(is_reachable: Bool, percent_of_limit: Int) -> Look {
  _     | 65..=100 => :straining
  false | _        => :cut_off
  _     | 35..=64  => :taut
  _     | _        => :easy
}

// The strands that look alike share a path, which keeps a large web quick to draw.
fn paths_by_look(silk: Web) -> List<Text> {
  var found: List<Text> = List.filled(Look.all.size, "")
  for strand in silk.strands {
    percent = (silk.strain(strand) * 100.0).to_int_clamped(0, 100)
    look = look_of(silk.is_reachable(strand.from), percent)
    found[Int(look)] += paths.line([silk.position(strand.from), silk.position(strand.to)])
  }

  found
}

view Silk(silk: Web) {
  live outlines = paths_by_look(silk)

  for look in Look.all { <path class="silk {look.name}" d={@outlines[Int(look)]}/> }
}

view Rings(silk: Web) {
  for knot in silk.reachable_rings() {
    <g
      class="ring"
      class.lit={aiming.lit_ring == knot}
      transform={paths.moved_to(silk.position(knot))}
    >
      <circle class="halo" r={thread.ring_radius}/>
      <circle class="glue" r="2.6"/>
    </g>
  }
}

view Forecast() {
  live game = play.current
  live expected =
    thread.forecast(@game.origin(), aiming.aim, @game.wind(), @game.clearing.limbs(), @game.web)
  live spare = if @expected.will_stick { aiming.aim.lengths - @expected.marks.size } else { 0 }

  <g class="forecast" class.sticks={@expected.will_stick}>
    <path class="course" d={paths.line([@game.origin()] + @expected.marks)}/>
    <path class="beads" d={@expected.marks.map(paths.dot).join("")}/>
    if @expected.marks.last() is some(end) {
      <g transform={paths.moved_to(end)}>
        <circle r="7"/>
        <text y="-14">
          "{aiming.aim.lengths}" if @spare > 0 { " ({@spare} spare)" }
        </text>
      </g>
    }
  </g>
}
