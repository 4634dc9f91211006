// Draws an ant. In here, a square of the page is 100 units across, and the ant faces right.
import browser
import math { tau }
import ./colors { Pencil }
import ./pose { Pose }
import ./strokes { Pen, oval, rounded_square, write }

// `number` is the ant's place in the marching order. `seconds` makes its feelers twitch.
pub data Portrait { letter: u8, number: Int, pencil: Pencil, pose: Pose, seconds: F64 }

pub fn draw_ant(pen: Pen, cell: F64, ant: Portrait) {
  pen.save()
  pen.translate(ant.pose.at.x, ant.pose.at.y)
  pen.scale(cell / 100.0, cell / 100.0)

  pen.save()
  pen.rotate(ant.pose.angle)
  pen.stroke_style = ant.pencil.dark
  draw_legs(pen, ant.pose)
  draw_feelers(pen, ant.seconds * 3.0 + F64(ant.number) * 1.7)
  draw_body(pen, ant.pencil)
  pen.restore()

  draw_load(pen, ant)
  if ant.pose.sugar > 0.0 { draw_sugar(pen, ant) }
  pen.restore()
}

// An ant swings three legs at a time: the middle one on one side, and the outer two on the other.
fn draw_legs(pen: Pen, pose: Pose) {
  pen.line_width = 3.4
  pen.begin_path()
  for side in [-1.0, 1.0] {
    for leg in [-1.0, 0.0, 1.0] {
      swing = (pose.stride * 2.0 * tau).sin() * side * (if leg == 0.0 { -9.0 } else { 9.0 })
      pen.move_to(leg * 5.0, 0)
      pen.line_to(leg * 15.0 + 3.0 + swing / 2.0, side * 27.0)
      pen.line_to(leg * 29.0 - 2.0 + swing, side * (39.0 - leg.abs() * 5.0))
    }
  }

  pen.stroke()
}

fn draw_feelers(pen: Pen, phase: F64) {
  pen.line_width = 2.4
  pen.begin_path()
  for side in [-1.0, 1.0] {
    pen.move_to(36, side * 4.0)
    pen.line_to(43, side * 16.0)
    pen.line_to(55, side * (15.0 + 4.0 * (phase + side).sin()))
  }

  pen.stroke()
}

fn draw_body(pen: Pen, pencil: Pencil) {
  pen.fill_style = pencil.dark
  oval(pen, -33.0, 0.0, 19.0, 14.5)
  pen.fill()
  oval(pen, 33.0, 0.0, 12.5, 11.0)
  pen.fill()
  for side in [-1.0, 1.0] {
    pen.fill_style = "white"
    oval(pen, 36.0, side * 5.6, 4.2, 4.0)
    pen.fill()
    pen.fill_style = pencil.dark
    oval(pen, 37.6, side * 5.4, 2.0, 2.0)
    pen.fill()
  }
}

// The letter and the number stay upright, whichever way the ant faces.
fn draw_load(pen: Pen, ant: Portrait) {
  pen.fill_style = ant.pencil.strong
  pen.stroke_style = colors.paper
  pen.line_width = 2
  oval(pen, 0.0, 0.0, 25.0, 25.0)
  pen.fill()
  pen.stroke()
  pen.fill_style = "white"
  write(pen, "{Char(ant.letter)}", 0.0, 0.0, 36.0)
  if ant.pose.sugar == 1.0 { return }
  (x, y) = (-38.0 * ant.pose.angle.cos(), -38.0 * ant.pose.angle.sin())
  write(pen, "{ant.number}", x, y, 16.0, family: colors.sans)
}

// The lump falls from above, so it starts large and faint.
fn draw_sugar(pen: Pen, ant: Portrait) {
  altitude = 1.0 - ant.pose.sugar * ant.pose.sugar
  pen.global_alpha = min(1.0, ant.pose.sugar * 3.0)
  pen.translate(0, -40.0 * altitude)
  pen.scale(1.0 + altitude, 1.0 + altitude)
  pen.rotate(F64(ant.number * 5 % 7 - 3) * 0.025 + altitude * 0.6)

  pen.fill_style = "rgb(42 36 64 / 0.2)"
  rounded_square(pen, 4.0, 8.0, 66.0, 10.0)
  pen.fill()
  pen.fill_style = "#c5cfe6"
  rounded_square(pen, 0.0, 4.0, 64.0, 9.0)
  pen.fill()
  pen.fill_style = "white"
  pen.stroke_style = "#aab6d3"
  pen.line_width = 1.5
  rounded_square(pen, 0.0, -3.0, 64.0, 9.0)
  pen.fill()
  pen.stroke()

  pen.fill_style = "#d9e0f0"
  for grain in 0..26 {
    pen.fill_rect((grain * 23 + ant.number * 7) % 53 - 28, (grain * grain * 11) % 53 - 31, 2.6, 2.6)
  }

  pen.fill_style = colors.ink
  write(pen, "{Char(ant.letter)}", 0.0, -3.0, 48.0)
}
