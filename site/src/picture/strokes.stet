// Small strokes of the pen that the drawings share.
import browser
import math { tau }
import ./colors

pub type Pen = CanvasRenderingContext2D

pub fn oval(pen: Pen, x: F64, y: F64, across: F64, down: F64) {
  pen.begin_path()
  pen.ellipse(x, y, across, down, 0, 0, tau)
}

pub fn rounded_square(pen: Pen, x: F64, y: F64, side: F64, radius: F64) {
  pen.begin_path()
  pen.round_rect(x - side / 2.0, y - side / 2.0, side, side, radius)
}

// Writes capitals or digits, centered on a point.
pub fn write(pen: Pen, text: Str, x: F64, y: F64, size: F64, family: Str = colors.serif) {
  pen.font = "bold {size}px {family}"
  pen.text_align = :center
  pen.fill_text(text, x, y + size * 0.35)
}
