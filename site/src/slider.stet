// The browser's slider moves its thumb as soon as a finger lands on it, even one that goes on to
// scroll the page. This one passes a touch on only once it has turned out to be a slide or a tap.

// A touch that may yet be a scroll, with where it landed and any figure that it has pointed at.
data Touch { x: F64, y: F64, is_sideways: Bool = false, figure: Int? = none }

pub view Slider(figure: Int, on.slide: Int, ...input) {
  var touch: Touch? = none

  fn set(chosen: Int) {
    @touch = none
    on.slide(chosen)
  }

  <input
    type="range"
    min="0"
    ...
    value={figure}
    on.pointerdown={
      @touch = if event.touch or event.pen {
        Touch { x: event.client_x, y: event.client_y }
      } else {
        none
      }
    }
    on.pointermove={
      if edit @touch is some(touch) {
        touch.is_sideways = (event.client_x - touch.x).abs() > (event.client_y - touch.y).abs()
      }
    }
    on.input={
      if edit @touch is some(touch) and not touch.is_sideways {
        touch.figure = value
      } else {
        set(value)
      }
    }
    on.pointerup={if @touch?.figure is some(chosen) { set(chosen) } else { @touch = none }}
    // A scroll ends the pointer's events at once, but the thumb can follow the finger until these.
    on.touchend={@touch = none}
    on.touchcancel={@touch = none}
  />
}
