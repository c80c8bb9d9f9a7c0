// Which screen is showing. Each browser tab has its own, which outlasts a reload.
import json { Json }
import storage

pub table Step | title: Str {
  sounds       | "Sounds"
  read         | "Read"
  take_home    | "Take home"
}

pub Step is Json

live slot = storage.slot("step", Step.sounds, area: :tab, shows_notice: false)

pub live current = @slot.value

pub fn show(step: Step) { @slot.set(step) }

// This is for a button inside a screen, which may be far down the page.
pub fn go_to(step: Step) {
  show(step)
  Window.scroll_to("top")
}
