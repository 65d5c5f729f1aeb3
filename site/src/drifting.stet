import ./air { Air }
import ./geometry { Point }
import ./paths

pub view Drifting(sky: Air, wind: Point) {
  <path class="streaks" d={sky.motes.map(mote => paths.line([mote, mote - wind * 0.35])).join("")}/>
  <path class="motes" d={sky.motes.map(paths.dot).join("")}/>
  for wisp in sky.wisps {
    <g transform={paths.moved_to(wisp.offset)} opacity={wisp.opacity().to_fixed(2)}>
      match wisp.shape {
        :lost_thread(line) | :scrap(line) => <path class="lost" d={paths.line(line)}/>
        :ripple => <circle class="ripple" r="24"/>
        :spark => <circle class="spark" r="26"/>
        :morsel(supper) => <text class="morsel" y="-20">"+{supper}"</text>
      }
    </g>
  }
}
