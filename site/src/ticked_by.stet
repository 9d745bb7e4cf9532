// Who ticked a switch off and when, and for which match if that's another.
import locale
import ../../share/ticks { Tick }

pub view TickedBy(tick: Tick) {
  <small class="success ticked">
    "{tick.person}, {locale.moment_time(tick.at)}"
    if not tick.is_own { ", for {tick.match_name}" }
  </small>
}
