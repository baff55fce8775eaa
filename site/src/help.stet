// Explains the drill, and what it simplifies.
import widgets/dialog
import ./fit { remembered }
import ./line { least_pressure }
import ./question { least_gap, underrated_percent }
import ./range { margin }
import ./units { Unit }

pub view Help(on.close) {
  <dialog.Dialog class="help" aria-labelledby="help" on.close={on.close()}>
    <h2 id="help" tabindex="-1" autofocus>"How it works"</h2>
    <p>
      "Pressure doesn't just fall from the inlet to the far end. At any point, it's the inlet's pressure and three more things."
    </p>
    <dl>
      <dt class="effect-height">"Height"</dt>
      <dd>
        "Take away the liquid's kPa per meter for each meter that the point is above the inlet, or add it for each meter below. The hills in between don't matter."
      </dd>
      <dt class="effect-friction">"Friction"</dt>
      <dd>
        "Take away each pipe's kPa/km for each kilometer of it before the point. With the flow stopped, take away nothing."
      </dd>
      <dt class="effect-pumping">"Pumping"</dt>
      <dd>"Add the boost of each pump before the point."</dd>
    </dl>
    <p>
      "Everything that you need is in the picture, and points to be ranked are at least {least_gap} kPa apart. Go by eye if you like, since that's how a blind spot shows."
    </p>
    <h3>"The pressure line"</h3>
    <p>
      "It shows how high the liquid would stand in an open tube, and engineers call it the hydraulic grade line. It slopes with friction and steps up at pumps, but takes no notice of hills."
    </p>
    <h3>"The safe range"</h3>
    <p>
      "Every third terrain hides the inlet's pressure, and asks for the least and the greatest that are safe. Every kilometer needs at least {least_pressure} kPa and at most the pipe's rating, both flowing and stopped."
    </p>
    <p>
      "For the least, find the kilometer that has lost the most with the flow on, and add that loss to {least_pressure}. For the greatest, find the one that has gained the most with the flow stopped, and take that gain from the rating. The inlet counts too, with no loss or gain. Each figure is right at its true end or up to {margin} kPa inside it, and that margin isn't held against your weights. One kPa outside is wrong."
    </p>
    <h3>"Pressures in psi"</h3>
    <p>
      "After an answer, “Show in psi” gives that terrain's pressures in psi, at {F64(Unit.psi.pascals) / 1000.0} kPa to the psi. They're rounded to whole psi, as on a gauge, and now and then a gain or loss is rounded the other way so that the sums still add up. A safe range and its limits are rounded inward, so that nothing unsafe looks safe, and its other figures are rounded to fit. Your choice is remembered, but questions are always asked, answered and marked in kPa."
    </p>
    <h3>"Your weights"</h3>
    <p>
      "The page looks for the share of each effect that best explains your last {remembered} answers, with the newest counting most. It assumes 100% until your answers say otherwise. If any share is {underrated_percent}% or less, it builds the next terrain so that the effect you count least decides the answer, and effects that tie take turns. Otherwise it tries the one that's most in doubt."
    </p>
    <h3>"What's left out"</h3>
    <p>
      "The figures are rounded, and there are no surges, fittings or pump curves. The flow is stopped by a valve at the far end, and each pump keeps its boost. It's a drill, so don't design a pipeline with it."
    </p>
    <footer><button class="primary" on.click={on.close()}>"Got it"</button></footer>
  </dialog.Dialog>
}
