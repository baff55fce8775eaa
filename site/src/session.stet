// The learner's drill and choice of unit, which are kept in the browser and shared by its tabs.
import storage
import ./drill { Drill }
import ./question { Question, Reply }

live saved = storage.slot("pressure-over-the-hills", Drill())

pub live drill = @saved.value

// If so, `drill` is a new one. The next save keeps a copy of the old text under another key.
pub live is_unreadable = @saved.is_unreadable

// This is saved apart from the drill, so it has no say in it, and outlasts "Start over".
live psi_choice = storage.slot("pressure-over-the-hills-psi", false)

pub live shows_psi = @psi_choice.value

pub fn set_shows_psi(is_on: Bool) { @psi_choice.set(is_on) }

pub fn answer(seen: Question, reply: Reply) {
  @saved.change(it => it.answer(seen, reply))
  Window.focus("verdict")
}

pub fn advance() {
  seed = Random.below(1 << 48)
  @saved.change(it => it.advance(seed))
  Window.focus("prompt")
}

pub fn start_over() {
  @saved.set(Drill())
  Window.focus("prompt")
}
