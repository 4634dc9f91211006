// Draws the squared paper, the answer boxes and the trails.
import browser
import ../rules/colony { Colony }
import ../rules/line { Line }
import ../rules/outlook
import ../rules/trail { Square }
import ./colors
import ./layout { Layout, height, width }
import ./strokes { Pen, rounded_square, write }

pub fn draw_paper(pen: Pen, layout: Layout) {
  pen.fill_style = colors.paper
  pen.fill_rect(0, 0, width, height)
  pen.begin_path()
  for step in -6..16 {
    x = layout.corner.x + F64(step) * layout.cell
    y = layout.corner.y + F64(step) * layout.cell
    pen.move_to(x, 0)
    pen.line_to(x, height)
    pen.move_to(0, y)
    pen.line_to(width, y)
  }

  pen.stroke_style = colors.ruling
  pen.line_width = 1
  pen.stroke()
}

pub fn draw_boxes(pen: Pen, layout: Layout, line: Line, number: Int) {
  pen.fill_style = "#fff3c2"
  pen.stroke_style = colors.ink
  pen.line_width = 2.2
  for index in 0..line.size() {
    at = layout.center(line.box(index))
    rounded_square(pen, at.x, at.y, layout.cell, 1.0)
    pen.fill()
    pen.stroke()
  }

  corner = layout.center(line.start)
  (x, y) = (corner.x - layout.cell / 2.0, corner.y - layout.cell / 2.0)
  pen.fill_style = colors.ink
  rounded_square(pen, x, y, 20.0, 4.0)
  pen.fill()
  pen.fill_style = colors.paper
  write(pen, "{number}", x, y, 14.0, family: colors.sans)
}

// A trail is solid wherever a free ant can still reach, and dotted elsewhere.
pub fn draw_trails(pen: Pen, layout: Layout, colony: Colony) {
  pen.line_width = layout.cell * 0.04
  pen.set_line_dash([0.0, layout.cell / 7.0])
  for ant in colony.ants {
    pen.stroke_style = colors.pencil_for(ant, colony).line
    trace(pen, layout, ant.trail.squares + ant.trail.squares[..2])
    pen.stroke()
  }

  pen.set_line_dash(List<F64>())
  pen.line_width = layout.cell * 0.07
  for ant in colony.ants.filter(ant => not ant.is_pinned) {
    pen.stroke_style = colors.pencil_for(ant, colony).line
    trace(pen, layout, outlook.reach(ant, colony))
    pen.stroke()
  }
}

// Presses harder over the stretch that one ant can reach.
pub fn draw_reach(pen: Pen, layout: Layout, colony: Colony, ant: Int) {
  pen.line_width = layout.cell * 0.1
  pen.stroke_style = colors.pencil_for(colony.ants[ant], colony).strong
  trace(pen, layout, outlook.reach(colony.ants[ant], colony))
  pen.stroke()
}

// Lays a path with rounded corners, from the edge of the first square to the edge of the last.
fn trace(pen: Pen, layout: Layout, squares: [Square]) {
  pen.begin_path()
  for index in 1..squares.size {
    from = layout.center(squares[index - 1])
    edge = from.toward(layout.center(squares[index]), 0.5)
    if index == 1 {
      pen.move_to(edge.x, edge.y)
    } else {
      pen.quadratic_curve_to(from.x, from.y, edge.x, edge.y)
    }
  }
}
