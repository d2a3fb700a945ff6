// Colors are written as in CSS, so 0xff8000 is orange.

pub type Color = Int

pub const black: Color = 0x000000
pub const white: Color = 0xffffff

fn channel(color: Color, shift: u8) -> F64 { F64((color >> shift) & 0xff) }

pub fn css(color: Color, opacity: F64 = 1.0) -> Text {
  "rgb({channel(color, 16)} {channel(color, 8)} {channel(color, 0)} / {opacity})"
}

// How light a color looks, from 0 to 1.
pub fn lightness(color: Color) -> F64 {
  (0.3 * channel(color, 16) + 0.59 * channel(color, 8) + 0.11 * channel(color, 0)) / 255.0
}

// The color that's `share` of the way from one to the other.
pub fn mix(from: Color, to: Color, share: F64) -> Color {
  [u8(16), 8, 0].sum(shift => {
    level = channel(from, shift) * (1.0 - share) + channel(to, shift) * share
    level.round().to_int_clamped(0, 255) << shift
  })
}

expect mix(0x102030, 0x304050, 0.5) == 0x203040
expect mix(black, white, 1.0) == white
