import test_tabs { BrowserTab }
import ./player { answer, numbers, read_verdict, touch }
import ./samples { first_estimate, first_range }
import ./staging { open_by_touch }

with test_tabs

// Swipes up from near a slider's right end, and sees that the page scrolls.
fn swipe_up(tab: BrowserTab, slider: Str) {
  (x, y) = touch(tab, slider, 0.9)
  before = tab.bounding_box(slider).y
  tab.finger_move(slider, x, y - 120.0)
  tab.finger_up()
  expect tab.bounding_box(slider).y < before - 50.0
}

test "a swipe that scrolls from a slider leaves a range as it was typed" {
  tab = open_by_touch(first_range, 390)
  tab.type("Your least safe pressure", "2320")
  tab.type("Your greatest safe pressure", "2900")
  swipe_up(tab, "Slide your {each("least", "greatest")} safe pressure")
  expect tab.value("Your least safe pressure") == "2320"
  expect tab.value("Your greatest safe pressure") == "2900"
  tab.tap("Check")
  expect read_verdict(tab).starts_with("Right.")
}

test "a swipe that scrolls from a slider leaves an empty estimate empty" {
  tab = open_by_touch(first_estimate, 390)
  swipe_up(tab, "Slide your estimate")
  expect tab.value("Your estimate") == "" and tab.is_disabled("Check")
}

type Control = least | greatest | estimate | probe

// A phone that shows this slider, with this text in any field beside it.
fn Control.open(self, typed: Str) -> (BrowserTab, Text) {
  is_range = self is :least | :greatest
  tab = open_by_touch(if is_range { first_range } else { first_estimate }, 390)
  if self == :probe {
    answer(tab)
    return (tab, "Move along the line")
  }

  name = if is_range { "{@name} safe pressure" } else { Text("estimate") }
  tab.type("Your {name}", typed)
  (tab, "Slide your {name}")
}

type Typed = Int where 0 <= it < 4
type Tenths = Int where 1 <= it <= 9
type Pixels = Int where -12 <= it <= 12
type Slant = Int where 0 <= it <= 12

// A finger may wobble sideways before it sets off. It then goes 100 pixels up or down, and ten
// times its slant toward the slider's farther end, which keeps it on the screen.
data Swipe { start: Tenths, wobble: Pixels, slant: Slant, is_up: Bool }

test "no swipe that scrolls changes anything on the page, whichever slider it starts on" (
  slider: Control,
  typed: Typed,
  swipe: Swipe,
) {
  set_time_limit(120s)
  (tab, target) = slider.open(["", "2320", "2,905", "4001"][typed])
  before = tab.screen()
  (x, y) = touch(tab, target, F64(swipe.start) / 10.0)
  top = tab.bounding_box(target).y
  tab.finger_move(target, x + F64(swipe.wobble), y)
  across = F64(swipe.slant * if swipe.start < 5 { 10 } else { -10 })
  tab.finger_move(target, x + across, y + if swipe.is_up { -100.0 } else { 100.0 })
  tab.finger_up()
  if tab.bounding_box(target).y != top { expect tab.screen() == before }
}

type Way = finger | tap | mouse | arrow_key

test "sliding by finger, mouse or arrow key sets the figure, as does a tap, even after a scroll" {
  (slider, way) = (Control.all[each(0..4)], Way.all[each(0..4)])
  (tab, target) = slider.open("1000")
  (x, y) = touch(tab, target, 0.9)
  tab.finger_move(target, x, y + 60.0)
  tab.finger_up()
  middle = tab.bounding_box(target).width / 2.0
  match way {
    :finger => {
      _ = touch(tab, target, 0.1)
      tab.finger_move(target, middle, y + 5.0)
    }
    :tap => {
      _ = touch(tab, target, 0.5)
      tab.finger_up()
    }
    :mouse => {
      tab.point_at(target, x, y)
      tab.pointer_down()
      tab.point_at(target, middle, y)
    }
    :arrow_key => tab.press_in(target, "right")
  }

  // A finger or a button that slides is still down, since the figure has to follow it.
  if slider == :probe {
    expect tab.is_visible("How the pressure at km {if way == :arrow_key { 9 } else { 6 }} adds up")
  } else {
    shown = tab.value(target.replace("Slide your", "Your"))
    expect shown == tab.value(target)
    expect if way == :arrow_key { shown == "1010" } else { (numbers(shown)[0] - 2000).abs() <= 30 }
  }
}

test "a touch that's interrupted sets nothing, and the keys still work after it" {
  (tab, target) = Control.estimate.open("1000")
  _ = touch(tab, target, 0.9)
  tab.cancel_touch()
  tab.press_in(target, "right")
  expect tab.value("Your estimate") == "1010"
}
