// A slider that a finger can scroll past. The browser moves one as soon as a finger lands on it,
// before it knows whether that's a swipe, so the value is held back until that's clear.
import browser

// A finger that has `landed` may yet tap, slide or scroll.
type Finger = up | landed(x: F64, y: F64, held: Int?) | sliding | scrolling

pub view Slider(number: Int, on.slide: Int, ...input) {
  var finger = Finger.up

  fn land(handle: EventHandle) {
    start = browser.event_of(handle)?.as<TouchEvent>() else return
    touch = start.changed_touches.first() else return

    // A touch can't be canceled if the page is already moving, as when a finger lands to stop it.
    @finger = if start.cancelable {
      :landed(touch.client_x, touch.client_y, none)
    } else {
      :scrolling
    }
  }

  fn follow(event: PointerEvent) {
    :landed(x, y, _) = @finger else return
    if is_sideways(event.client_x - x, event.client_y - y) { @finger = :sliding }
  }

  fn hear(value: Int) {
    match @finger {
      :up | :sliding => on.slide(value)
      :landed(x, y, _) => @finger = :landed(x, y, value)
      :scrolling => {}
    }
  }

  fn lift() {
    if @finger is :landed(_, _, some(held)) { on.slide(held) }
    @finger = :up
  }

  <input
    ...
    type="range"
    value={number}
    on.input={hear(value)}
    on.touchstart={land(event.handle)}
    on.pointermove={follow(event)}
    // The browser cancels the pointer to scroll, but may move the slider until the touch ends.
    on.pointercancel={if @finger != :up { @finger = :scrolling }}
    on.touchend={lift()}
    on.touchcancel={@finger = :up}
  />
}

// A browser has decided whether to scroll by the time that a finger has gone 16 pixels.
fn is_sideways(right: F64, down: F64) -> Bool { right.abs() > max(16.0, 2.0 * down.abs()) }
