// What stands on a marked point: a flag while it's being asked about, and then a standpipe.
import ./line { Km, Line }
import ./plot
import ./scene { Height }

// The children are the flag itself.
pub view Flagpole(line: Line, km: Km, children: view()) {
  <Height line={line} km={km} label="km {km}"/>
  <div
    class="post flagpole"
    style.left="{plot.x(F64(km))}%"
    style.bottom="{100.0 - plot.ground_y(line, km)}%"
  >
    <div class="top">children()</div>
  </div>
}

// An open tube, in which the liquid stands as high as this pressure would push it. The children
// float on top.
pub view Standpipe(line: Line, km: Km, kpa: Int, children: view(), ...div) {
  live ground = plot.ground_y(line, km)

  // A wild guess would run off the top of the picture.
  live surface = max(plot.y(plot.head(line, km, kpa)), 12.0)

  <div
    class="post standpipe"
    style.left="{plot.x(F64(km))}%"
    style.bottom="{100.0 - @ground}%"
    style.height="{(@ground - @surface).round_to(2)}%"
    ...
  >
    <div class="top">children()</div>
  </div>
}
