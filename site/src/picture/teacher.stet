// Draws the teacher's shadow, and what her red pen does at the end.
import browser
import math { tau }
import ../rules/line { Line }
import ./colors
import ./layout { Layout, height, width }
import ./strokes { Pen, write }

// She comes up behind the desk as `nearness` goes from 0 to 1. She has feelers too.
pub fn draw_shadow(pen: Pen, nearness: F64, seconds: F64) {
  pen.save()
  pen.translate(width * (0.8 - 0.3 * nearness), height + 310.0 - 630.0 * nearness)
  pen.rotate((seconds * 0.7).sin() * 0.025 - 0.2 * (1.0 - nearness))

  // The parts are filled as one path, so that the shadow is no darker where they overlap.
  pen.begin_path()
  add_oval(pen, 0.0, 0.0, 112.0, 128.0)
  add_oval(pen, 0.0, -150.0, 50.0, 42.0)
  add_oval(pen, 0.0, 150.0, 36.0, 70.0)
  add_oval(pen, 0.0, 400.0, 290.0, 225.0)
  for side in [-1.0, 1.0] {
    add_feeler(pen, side)
    add_lens(pen, side)
  }

  pen.fill_style = "rgb(40 24 78 / {0.07 + 0.13 * nearness})"
  pen.fill()
  pen.restore()
}

fn add_oval(pen: Pen, x: F64, y: F64, across: F64, down: F64) {
  pen.move_to(x + across, y)
  pen.ellipse(x, y, across, down, 0, 0, tau)
}

fn add_feeler(pen: Pen, side: F64) {
  outline = [
    (45.0, -100.0), (105.0, -250.0), (205.0, -232.0), (205.0, -222.0), (114.0, -234.0),
    (66.0, -90.0),
  ]
  add_outline(pen, outline, side)
  add_oval(pen, side * 210.0, -226.0, 15.0, 13.0)
}

// A lens goes round the other way from the head, which makes it a hole that the light comes
// through.
fn add_lens(pen: Pen, side: F64) {
  outline = [(12.0, -6.0), (18.0, 22.0), (46.0, 32.0), (78.0, 18.0), (98.0, -38.0)]
  add_outline(pen, outline, side)
}

// A mirrored outline is taken backward, so that it still goes round the same way.
fn add_outline(pen: Pen, points: [(F64, F64)], side: F64) {
  for index, (x, y) in (if side > 0.0 { points.list() } else { points.reversed() }) {
    if index == 0 { pen.move_to(side * x, y) } else { pen.line_to(side * x, y) }
  }

  pen.close_path()
}

// Ticks a line that holds a word.
pub fn draw_tick(pen: Pen, layout: Layout, line: Line) {
  end = layout.center(line.box(line.size() - 1))
  (x, y, size) = (end.x + layout.cell * 0.5, end.y - layout.cell * 0.42, layout.cell * 0.5)
  pen.stroke_style = colors.red_pen
  pen.line_width = 5
  pen.begin_path()
  pen.move_to(x - size * 0.25, y - size * 0.25)
  pen.line_to(x, y + size * 0.1)
  pen.quadratic_curve_to(x + size * 0.25, y - size * 0.5, x + size * 0.8, y - size * 0.8)
  pen.stroke()
}

// Writes the grade, and rings it as `progress` goes from 0 to 1.
pub fn draw_grade(pen: Pen, grade: Str, progress: F64) {
  pen.save()
  pen.translate(width - 92.0, 76.0)
  pen.rotate(-0.16)
  pen.global_alpha = min(1.0, progress * 3.0)
  pen.begin_path()
  add_oval(pen, 0.0, 0.0, 72.0, 58.0)
  pen.fill_style = "rgb(248 242 226 / 0.85)"
  pen.fill()
  pen.fill_style = colors.red_pen
  write(pen, grade, 0.0, 0.0, 72.0)

  pen.begin_path()
  for step in 0..=(progress * 70.0).to_int_clamped(0, 70) {
    (angle, spread) = (F64(step) / 10.0 - 2.4, F64(step) / 7.0)
    pen.line_to((67.0 + spread) * angle.cos(), (52.0 + spread) * angle.sin())
  }

  pen.stroke_style = colors.red_pen
  pen.line_width = 5
  pen.stroke()
  pen.restore()
}

// The tilted stamp is 132 units tall at its full size, and this leaves some paper around it.
const room_for_stamp = 160.0

// Brings a rubber stamp down on the page as `progress` goes from 0 to 1. It lands clear of the
// answer boxes, and shrinks if it has to.
pub fn draw_stamp(pen: Pen, layout: Layout, lines: [Line], progress: F64) {
  (top, bottom) = layout.clear_strip(lines)
  landing = min(1.0, progress * 3.0)
  scale = min(1.0, (bottom - top) / room_for_stamp) * (2.0 - landing)
  pen.save()
  pen.translate(width / 2.0, (top + bottom) / 2.0)
  pen.rotate(-0.09)
  pen.scale(scale, scale)
  pen.global_alpha = landing
  pen.begin_path()
  pen.round_rect(-230, -42, 460, 84, 10)
  pen.fill_style = "rgb(248 242 226 / 0.88)"
  pen.fill()
  pen.stroke_style = colors.red_pen
  pen.line_width = 6
  pen.stroke()
  pen.fill_style = colors.red_pen
  write(pen, "PENCILS DOWN", 0.0, 0.0, 48.0)
  pen.restore()
}
