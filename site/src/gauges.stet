// The figures above the picture.
import icons { Icon }
import ./clearing { last_evening }
import ./geometry { degrees_of }
import ./play

table wind_word(speed: Int) -> Str {
  0..=14  => "Still"
  15..=44 => "Light"
  45..=79 => "Fresh"
  else    => "Strong"
}

pub view Gauges() {
  live spool = play.current.spool
  live wind = play.current.wind()

  <dl class="gauges">
    <div>
      <dt>"Silk"</dt>
      <dd>
        <span class="spool" aria-hidden="true">
          <span class="wound" style.width="{@spool.left * 100 / @spool.capacity}%"></span>
        </span>
        <span class="silk-left">"{@spool.left}"</span>
      </dd>
    </div>
    <div>
      <dt>"Wind"</dt>
      <dd class="wind">
        <span class="vane" style.rotate="{(-degrees_of(@wind)).round()}deg">
          <Icon name={icons.move_right}/>
        </span>
        {wind_word(@wind.length().to_int_clamped())}
      </dd>
    </div>
    <div><dt>"Evening"</dt><dd class="evening">"{play.current.evening} of {last_evening}"</dd></div>
    <div><dt>"Supper"</dt><dd class="supper">"{play.current.supper()}"</dd></div>
  </dl>
}
