// Draws what helps the player to aim.
import browser
import ../rules/outlook
import ../rules/sitting { Sitting }
import ../rules/trail { Square }
import ./colors
import ./layout { Layout }
import ./strokes { Pen, oval, rounded_square, write }

const longest_forecast = 12

// Lights the square under an ant.
pub fn draw_spotlight(pen: Pen, layout: Layout, sitting: Sitting, ant: Int) {
  at = layout.center(sitting.colony().ants[ant].square())
  pen.fill_style = "#ffd257"
  rounded_square(pen, at.x, at.y, layout.cell * 0.92, layout.cell * 0.14)
  pen.fill()
}

// Numbers each square that an ant is coming to with the ticks that it will take.
pub fn draw_forecast(pen: Pen, layout: Layout, sitting: Sitting, ant: Int) {
  colony = sitting.colony()
  pencil = colors.pencil_for(colony.ants[ant], colony)
  for arrival in outlook.forecast(colony, ant, min(longest_forecast, sitting.ticks_left())) {
    center = layout.center(arrival.square)

    // A number moves to the corner of a square where it would hide a letter.
    is_taken = colony.ants.any(other => other.square() == arrival.square)
    shift = if is_taken { layout.cell * 0.33 } else { 0.0 }
    (x, y) = (center.x + shift, center.y - shift)
    pen.fill_style = "white"
    pen.stroke_style = pencil.strong
    pen.line_width = 2
    oval(pen, x, y, layout.cell * 0.18, layout.cell * 0.18)
    pen.fill()
    pen.stroke()
    pen.fill_style = pencil.strong
    write(pen, "{arrival.in_ticks}", x, y, layout.cell * 0.2, family: colors.sans)
  }
}

// Pencils a letter in on the square where a hint wants it.
pub fn draw_target(pen: Pen, layout: Layout, square: Square, letter: u8) {
  at = layout.center(square)
  pen.fill_style = "#d3f2df"
  pen.stroke_style = "#1c7a4d"
  pen.line_width = 3
  pen.set_line_dash([7.0, 7.0])
  rounded_square(pen, at.x, at.y, layout.cell * 0.86, layout.cell * 0.14)
  pen.fill()
  pen.stroke()
  pen.set_line_dash(List<F64>())
  pen.fill_style = "#5aa57d"
  write(pen, "{Char(letter)}", at.x, at.y, layout.cell * 0.5)
}
