// Drops the second half of a double click or tap, if the first has put something else under the
// pointer. Stet does that for a button's click, but the canvas and the timeline act on the press.
import browser

const longest_gap = 500ms

// How far apart two presses on one spot may be, in pixels.
const mouse_wobble = 10.0
const finger_wobble = 30.0

// What was pressed, and where in the window it was let go.
pub data Press { control: Element?, x: F64, y: F64 }

// The last press that counted, for as long as another could be its second half.
var recent: Press? = none

// These are about the press that's going on.
var pressed: Element? = none
pub var first_half: Press? = none
var is_dropping = false
var is_down = false

// No press is going on, and no second half is still to be expected.
pub live is_settled = not @is_down and not remember.running

// These hear each event before any control does, even in a dialog.
task listen {
  window.on_pointerdown(event => begin(event), capture: true)
  window.on_pointerup(event => end(event), capture: true)
  window.on_pointercancel(_ => @is_down = false, capture: true)

  // The browser itself moves the focus and the timeline on these.
  window.on_mousedown(event => drop_if_stray(event), capture: true)
  window.on_touchstart(event => drop_if_stray(event), capture: true, passive: false)
  window.on_touchmove(event => drop_if_stray(event), capture: true, passive: false)
  window.on_touchend(event => drop_if_stray(event), capture: true)

  // A click by the keyboard has no press to go by.
  window.on_click(event => if event.detail > 0 { drop_if_stray(event) }, capture: true)

  // Two presses with a key between them are no double press.
  window.on_keydown(event => if not event.repeat { forget() }, capture: true)
}

fn begin(event: browser.PointerEvent) {
  @is_down = true
  @pressed = control_of(event.target_element)
  @first_half = if @recent is some(first) and is_on_spot(event, first) { first } else { none }
  @is_dropping = @first_half is some(first)
    and @pressed != first.control
    and control_of(document.element_from_point(first.x, first.y)) != first.control
  if @is_dropping { event.stop_propagation() }
}

fn end(event: browser.PointerEvent) {
  @is_down = false
  if @is_dropping { return event.stop_propagation() }
  remember(Press { control: @pressed, x: event.client_x, y: event.client_y })
}

action remember(press: Press) {
  restart if running

  @recent = press

  // The gap begins once the page has dealt with the press, which is slow if it opens a dream.
  await sleep(1ms)
  await sleep(longest_gap)
  @recent = none
}

fn forget() {
  @recent = none
  @is_down = false
}

fn drop_if_stray(event: Event) {
  if not @is_dropping { return }
  event.stop_propagation()
  event.prevent_default()
}

// Which ant is under the pointer is for the canvas to judge.
pub fn drop_this_press() { @is_dropping = true }

fn control_of(element: Element?) -> Element? { (try element).closest("button") else element }

fn is_on_spot(event: browser.PointerEvent, first: Press) -> Bool {
  wobble = if event.pointer_type == "mouse" { mouse_wobble } else { finger_wobble }
  (event.client_x - first.x).hypot(event.client_y - first.y) <= wobble
}
