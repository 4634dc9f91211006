// Drops the second half of a double click or tap, if the first has put something else under the
// pointer. Stet does that for a button's click, but the canvas and the timeline act on the press.
import browser

const longest_gap = 500ms

// How far apart two presses on one spot may be, in pixels.
const mouse_wobble = 10.0
const finger_wobble = 30.0

// A place in the window, in pixels from its top left corner.
pub data Spot { x: F64, y: F64 }

// What was pressed, and where it was let go.
data Press { control: Element?, spot: Spot }

// The last press that counted, for as long as another could be its second half.
var recent: Press? = none

// These are about the press that's going on.
var pressed: Element? = none
var first_half: Press? = none
var is_dropping = false
var is_down = false

// No press is going on, and no second half is still to be expected.
pub live is_settled = not @is_down and not remember.running

// These hear each event before any control does, even in a dialog.
task listen {
  window.on_pointerdown(event => begin(event), capture: true)
  window.on_pointerup(event => end(event), capture: true)
  window.on_pointercancel(_ => @is_down = false, capture: true)

  // The browser itself moves the focus and the timeline on these.
  window.on_mousedown(event => drop_if_stray(event), capture: true)
  window.on_touchstart(event => drop_if_stray(event), capture: true, passive: false)
  window.on_touchmove(event => drop_if_stray(event), capture: true, passive: false)
  window.on_touchend(event => drop_if_stray(event), capture: true)

  // A click by the keyboard has no press to go by.
  window.on_click(event => if event.detail > 0 { drop_if_stray(event) }, capture: true)

  // Two presses with a key between them are no double press.
  window.on_keydown(event => if not event.repeat { forget() }, capture: true)
}

fn begin(event: browser.PointerEvent) {
  @is_down = true
  @pressed = control_of(event.target_element)
  @first_half = if @recent is some(first) and is_on_spot(event, first.spot) { first } else { none }
  @is_dropping = has_made_way(@first_half?.control, @pressed, control_at)
  if @is_dropping { event.stop_propagation() }
}

// Whether this press is a second half that has landed on something else, because the first half's
// target has left the spot. If that's still there, the player has simply aimed at its neighbor.
fn has_made_way<T: Equal>(first_target: T, target: T, target_at: fn(Spot) -> T) -> Bool {
  first = @first_half else return false
  target != first_target and target_at(first.spot) != first_target
}

// To the listeners above, the canvas is a single control. So it has each press judged again, by the
// ant that was last pressed, the one that's pressed now, and a way to find the one at any spot.
// Returns true if the press is dropped.
pub fn drop_if_ant_has_left(last_ant: Int?, ant: Int?, ant_at: fn(Spot) -> Int?) -> Bool {
  if last_ant is none or not has_made_way(last_ant, ant, ant_at) { return false }
  @is_dropping = true
  true
}

fn end(event: browser.PointerEvent) {
  @is_down = false
  if @is_dropping { return event.stop_propagation() }
  remember(Press { control: @pressed, spot: Spot { x: event.client_x, y: event.client_y } })
}

action remember(press: Press) {
  restart if running

  @recent = press

  // The gap begins once the page has dealt with the press, which is slow if it opens a dream.
  await sleep(1ms)
  await sleep(longest_gap)
  @recent = none
}

fn forget() {
  @recent = none
  @is_down = false
}

fn drop_if_stray(event: Event) {
  if not @is_dropping { return }
  event.stop_propagation()
  event.prevent_default()
}

fn control_of(element: Element?) -> Element? { (try element).closest("button") else element }

fn control_at(spot: Spot) -> Element? { control_of(document.element_from_point(spot.x, spot.y)) }

fn is_on_spot(event: browser.PointerEvent, spot: Spot) -> Bool {
  wobble = if event.pointer_type == "mouse" { mouse_wobble } else { finger_wobble }
  (event.client_x - spot.x).hypot(event.client_y - spot.y) <= wobble
}
