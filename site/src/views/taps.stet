// Tells a tap that shades a pasture from a double tap that zooms the map.
import extra/gestures { Pointers, Taps }
import ../rules/resting { Pasture }
import ../state

// A tap on a pasture shades it at once, so one that turns out to begin a zoom is taken back. This
// has to hear the pointer all over the map, since only one of the two taps may be on a pasture.
pub helper tap_to_shade() {
  var pointers = Pointers()
  var taps = Taps()
  var shaded_before_tap: Pasture? = none

  // A browser sends `pointerup` before the `click` of the same tap. So `lift` sees the shade as it
  // was before that click, and has set this by the time that `click_on` reads it.
  var is_double_tap = false

  pub fn press(event: PointerEvent) {
    if event.button == 0 { @pointers.press(event) }
  }

  pub fn cancel(event: PointerEvent) { @pointers.cancel(event) }

  pub fn lift(event: PointerEvent) {
    // An `on.pointermove` would take the pointer from Zoomable, so a drag counts as one move.
    _ = @pointers.move(event)
    if not @pointers.lift(event) { return }
    @is_double_tap = @taps.is_double(event)
    if @is_double_tap {
      state.shade(@shaded_before_tap)
    } else {
      @shaded_before_tap = state.care.shaded
    }
  }

  pub fn click_on(pasture: Pasture) {
    if not @is_double_tap { state.toggle_shade(pasture) }
  }
}
