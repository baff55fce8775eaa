// What stands on a marked point: a flag while it's being asked about, and then a standpipe.
import ./line { Km, Line }
import ./plot
import ./scene { Height }

// The children are the flag itself.
pub view Flagpole(line: Line, km: Km, children: view()) {
  <Height line={line} km={km} label="km {km}"/>
  <div
    class="post flagpole"
    style.left="{plot.x(F64(km))}%"
    style.bottom="{100.0 - plot.ground_y(line, km)}%"
    style.--pump-rise={plot.rise_to_pump(line, km)}
  >
    <div class="top">children()</div>
  </div>
}

// The height in the picture that this pressure would push the liquid to. It's limited, because a
// wild guess would run off the top.
fn surface(line: Line, km: Km, kpa: Int) -> F64 { max(plot.y(plot.head(line, km, kpa)), 11.0) }

// An open tube, in which the liquid stands as high as this pressure would push it. The children
// float on top.
pub view Standpipe(line: Line, km: Km, kpa: Int, children: view(), ...div) {
  live ground = plot.ground_y(line, km)

  <div
    class="post standpipe"
    style.left="{plot.x(F64(km))}%"
    style.bottom="{100.0 - @ground}%"
    style.--pump-rise={plot.rise_to_pump(line, km)}
    style.--room-right={plot.room_right(km)}
    style.height="{(@ground - surface(line, km, kpa)).round_to(2)}%"
    ...
  >
    <div class="top">children()</div>
  </div>
}

// A bar across a standpipe, where the learner's estimate falls.
pub view GuessMark(line: Line, km: Km, kpa: Int) {
  <div
    class="guess-mark"
    style.left="{plot.x(F64(km))}%"
    style.top="{surface(line, km, kpa)}%"
  ></div>
}
