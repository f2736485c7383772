import ../fabric { Stitch }

pub data Color { r: Int, g: Int, b: Int }

pub const oatmeal = Color { r: 226, g: 213, b: 188 }
pub const cream = Color { r: 255, g: 250, b: 238 }
pub const ink = Color { r: 22, g: 24, b: 34 }
pub const ember = Color { r: 255, g: 128, b: 64 }
pub const mint = Color { r: 40, g: 226, b: 208 }
pub const wood = Color { r: 205, g: 150, b: 88 }

pub table dye(stitch: Stitch) -> Color {
  :red                        => Color { r: 208, g: 48, b: 62 }
  :gold                       => Color { r: 244, g: 172, b: 24 }
  :green                      => Color { r: 44, g: 138, b: 84 }
  :blue                       => Color { r: 58, g: 128, b: 214 }
  :cable_left or :cable_right => Color { r: 158, g: 104, b: 192 }
  :plain                      => oatmeal
}

pub fn Color.mixed(self, other: Color, share: F64) -> Color {
  Color {
    r: between(@r, other.r, share),
    g: between(@g, other.g, share),
    b: between(@b, other.b, share),
  }
}

fn between(from: Int, to: Int, share: F64) -> Int {
  (F64(from) + F64(to - from) * share).to_int_clamped(0, 255)
}

// The eye finds green the brightest of the three, and blue the dimmest.
pub fn Color.is_light(self) -> Bool { 3 * @r + 6 * @g + @b > 1700 }

pub fn Color.lighter(self, share: F64) -> Color { @mixed(cream, share) }

// Shadows in wool are warm, so this leans to brown and not to black.
pub fn Color.darker(self, share: F64) -> Color { @mixed(Color { r: 40, g: 22, b: 18 }, share) }

pub fn Color.css(self, opacity: F64 = 1.0) -> Text { "rgb({@r} {@g} {@b} / {opacity.to_fixed(2)})" }
