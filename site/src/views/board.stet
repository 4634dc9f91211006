// The canvas on which the ants march.
import browser
import ../picture/layout { Layout, Point }
import ../picture/pose { poses }
import ../picture/scene { Scene }
import ../state/clock
import ../state/controls
import ../state/desk
import ../state/double_press { Spot }
import ../state/message

const ticks_a_second = 4.0

// A finger that rests this long on an ant is only looking at where it's going.
const long_press_ms = 450.0

// An ant that the pointer is down on, and that gets its sugar when the pointer lets go.
data Hold { ant: Int, at: Point, time_stamp: F64 }

live page_layout = Layout.of(desk.puzzle)

pub view Board() {
  var shown_time = F64(desk.sitting.tick)
  var marking = 0.0
  var hold: Hold? = none
  var last_aimed_at: Int? = none

  fn begin_press(event: PointerEvent) {
    @hold = none
    if event.button != 0 { return }
    at = point_of(event)
    ant = ant_near(at, @shown_time)
    is_dropped = double_press.drop_if_ant_has_left(@last_aimed_at, ant, spot => {
      ant_near(point_at_spot(spot, event), @shown_time)
    })

    if is_dropped { return }
    @last_aimed_at = ant
    clock.stop()
    controls.point_at(ant)
    @hold = ant.map(it => Hold { ant: it, at, time_stamp: event.time_stamp })
  }

  // Sliding off before letting go calls the sugar off.
  fn end_press(event: PointerEvent) {
    began = @hold else return
    @hold = none
    is_long = event.touch and event.time_stamp - began.time_stamp >= long_press_ms
    has_slid = point_of(event).distance_to(began.at) > @page_layout.cell / 2.0
    if not is_long and not has_slid { controls.choose_ant(began.ant) }
  }

  // A finger leaves when it lifts, and the forecast stays so that it can be read.
  fn leave(event: PointerEvent) {
    @hold = none
    if not event.touch { controls.point_at(none) }
  }

  fn move_on(seconds: F64) {
    tick = F64(desk.sitting.tick)
    @shown_time = caught_up(@shown_time, tick, seconds)
    @marking = if desk.is_writing or @shown_time != tick {
      0.0
    } else {
      min(1.0, @marking + seconds * 1.4)
    }
  }

  fn animate(canvas: HTMLCanvasElement) {
    pen = canvas.get_context("2d") else return
    var last_frame = await Window.next_frame()
    loop {
      now = await Window.next_frame()

      // With reduced motion, every movement is over by the next frame, and nothing fidgets.
      is_calm = Window.matches_media("(prefers-reduced-motion: reduce)")
      move_on(if is_calm { 60.0 } else { (now - last_frame) / 1000.0 })
      last_frame = now

      fit_to_screen(canvas, pen)
      scene.draw(pen, desk.sitting, Scene {
        layout: @page_layout,
        time: @shown_time,
        seconds: if is_calm { 0.0 } else { now / 1000.0 },
        studied: controls.studied,
        hint: message.hint,
        marking: @marking,
      })
    }
  }

  <div class="board">
    <canvas
      width="720"
      height="600"
      class.aiming={controls.studied is not none}
      role="img"
      aria-label="The answer page"
      on.mount={await animate(element)}
      on.pointerdown={begin_press(event)}
      on.pointermove={controls.point_at(ant_near(point_of(event), @shown_time))}
      on.pointerup={end_press(event)}
      on.pointercancel={@hold = none}
      on.pointerleave={leave(event)}
      on.contextmenu.prevent={}
    ></canvas>
  </div>
}

fn point_of(event: PointerEvent) -> Point { in_picture(event.x, event.y, event) }

// An event has the pointer's place both in the window and on the canvas, and the gap between the
// two is where the canvas begins.
fn point_at_spot(spot: Spot, event: PointerEvent) -> Point {
  (left, top) = (event.client_x - event.x, event.client_y - event.y)
  in_picture(spot.x - left, spot.y - top, event)
}

// Turns pixels from the canvas's corner into the picture's units. The event has the canvas's size.
fn in_picture(x: F64, y: F64, event: PointerEvent) -> Point {
  Point { x: x * layout.width / event.width, y: y * layout.height / event.height }
}

// This goes by where the ants are drawn, since that's what the player aims at.
fn ant_near(at: Point, time: F64) -> Int? {
  distances = poses(desk.sitting, time, @page_layout).map(pose => pose.at.distance_to(at))
  nearest = try distances.min()
  if nearest < @page_layout.cell * 0.6 { distances.find(nearest) } else { none }
}

// The ants walk at a steady pace, and hurry if they have several ticks to make up.
fn caught_up(shown: F64, tick: F64, seconds: F64) -> F64 {
  gap = tick - shown
  longest = seconds * ticks_a_second * max(1.0, gap.abs() * 1.5 - 0.5)
  if gap.abs() <= longest { tick } else { shown + gap.clamp(-longest, longest) }
}

// Gives the canvas a pixel for each of the screen's, so that the letters are sharp.
fn fit_to_screen(canvas: HTMLCanvasElement, pen: CanvasRenderingContext2D) {
  pixels = (F64(canvas.client_width) * window.device_pixel_ratio).round().to_int_clamped(1, 4096)
  scale = F64(pixels) / layout.width
  if canvas.width != pixels {
    canvas.width = pixels
    canvas.height = (layout.height * scale).floor().to_int_clamped(1, 4096)
  }

  pen.set_transform(scale, 0, 0, scale, 0, 0)
}
