// The paint box, and the sheets to paint on.
import browser
import ../rules/geometry { Point, mix }
import ../rules/hair { Role }

pub type Pen = CanvasRenderingContext2D

pub data Ink { red: F64, green: F64, blue: F64 }

pub const black = Ink { red: 22, green: 20, blue: 24 }
pub const gray = Ink { red: 74, green: 74, blue: 78 }
pub const paper = Ink { red: 241, green: 233, blue: 215 }
pub const white = Ink { red: 252, green: 249, blue: 240 }
pub const vermilion = Ink { red: 208, green: 56, blue: 32 }
pub const indigo = Ink { red: 34, green: 92, blue: 164 }
pub const midnight = Ink { red: 22, green: 27, blue: 44 }
pub const gold = Ink { red: 232, green: 164, blue: 48 }

pub const typeface = `"Iowan Old Style", Palatino, Georgia, "Liberation Serif", serif`

pub table ink_for(role: Role) -> Ink {
  :driving => vermilion
  :braking => indigo
  :resting => gray
}

// The ink as a CSS color, where a strength of 1 is undiluted.
pub fn Ink.at(self, strength: F64) -> Text {
  "rgb({@red.round()} {@green.round()} {@blue.round()} / {strength.round_to(3)})"
}

pub fn Ink.toward(self, other: Ink, share: F64) -> Ink {
  Ink {
    red: mix(@red, other.red, share),
    green: mix(@green, other.green, share),
    blue: mix(@blue, other.blue, share),
  }
}

// Clears a canvas and gives it this many pixels.
pub fn fresh_sheet(pen: Pen, size: Point) {
  (width, height) = (size.x.to_int_clamped(1, 16_000), size.y.to_int_clamped(1, 16_000))
  if pen.canvas.width != width { pen.canvas.width = width }
  if pen.canvas.height != height { pen.canvas.height = height }
  pen.reset_transform()
  pen.clear_rect(0, 0, width, height)
  pen.line_cap = :round
  pen.line_join = :round
}

// Paints with the origin moved and turned, and then puts the pen back as it was.
pub fn placed(pen: Pen, at: Point, angle: F64, paint: fn()) {
  pen.save()
  pen.translate(at.x, at.y)
  pen.rotate(angle)
  paint()
  pen.restore()
}
