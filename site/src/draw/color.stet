pub data Color { red: F64, green: F64, blue: F64, opacity: F64 = 1.0 }
pub Color is vector

// Each of these means the same thing in every picture.
pub const sunlight = hex(0xffd37a)
pub const backward = hex(0xff5fa2)
pub const handle = hex(0x7fe3d4)
pub const evidence = hex(0xc8f56a)

pub const white = hex(0xffffff)
pub const mist = hex(0xaab4dc)

pub fn hex(code: Int) -> Color {
  Color { red: F64((code >> 16) & 255), green: F64((code >> 8) & 255), blue: F64(code & 255) }
}

pub fn Color.faded(self, opacity: F64) -> Color { Color { ..self, opacity: @opacity * opacity } }

pub fn Color.toward(self, other: Color, amount: F64) -> Color {
  self + (other - self) * amount.clamp(0.0, 1.0)
}

pub fn Color.css(self) -> Text {
  "rgb({@red.round()} {@green.round()} {@blue.round()} / {@opacity.to_fixed(3)})"
}
