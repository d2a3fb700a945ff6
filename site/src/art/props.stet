// The things that stand at one side of the background. Each has one solid, which is its outline.
import ./color { black, white }
import ./mark { Mark, box, dot, dots, fill, line, oval, shade, solid }

pub fn curtain() -> List<Mark> {
  outline = "M 0 0 L 210 0 C 190 120 130 230 52 286 C 76 340 84 420 80 500 L 0 500 Z"
  var marks: List<Mark> = [solid(0x8f1d26, outline)]
  for fold in 0..6 {
    (top, tie) = (10.0 + 34.0 * F64(fold), 4.0 + 8.0 * F64(fold))
    ridge = "M {top} 0 Q {top - 6.0} 180 {tie} 286 Q {tie * 1.7} 380 {tie * 1.6} 500 "
    back = "Q {tie * 1.7 + 6.0} 380 {tie + 2.0} 286 Q {top + 4.0} 180 {top + 14.0} 0 Z"
    marks.push(shade(0x2c0508, 0.75, 6, ridge + back))
  }

  marks + [
    line(0xd6a640, 8, "M 210 0 C 190 120 130 230 52 286 C 76 340 84 420 80 500"),
    line(0xd6a640, 7, "M 0 270 Q 24 292 54 286 M 30 288 L 30 316"),
    fill(0xd6a640, dot(30, 318, 7) + "M 25 320 L 35 320 L 41 352 L 19 352 Z"),
  ]
}

pub fn column() -> List<Mark> {
  outline = "M 0 0 L 138 0 L 138 22 C 152 44 138 68 116 62 L 118 500 L 22 500 L 24 62 "
    + "C 12 66 4 62 0 56 Z"
  flutes = List.filled_by(6, at => "M {35 + 14 * at} 78 L {35 + 14 * at} 500 ").join("")
  scrolls = dot(122, 43, 15) + dot(122, 43, 6) + dot(18, 43, 15) + dot(18, 43, 6)
  [
    solid(0xd8cdb4, outline),
    line(0x8a7e68, 6, flutes, opacity: 0.7),
    line(0x6f6450, 2.4, scrolls + "M 0 20 L 138 20 M 36 54 L 104 54 M 24 66 L 116 66"),
    fill(0x8a7e68, oval(52, 38, 5, 8) + oval(70, 38, 5, 8) + oval(88, 38, 5, 8)),
    shade(black, 0.55, 20, box(96, 66, 60, 440)),
  ]
}

pub fn window() -> List<Mark> {
  arch = "M 256 330 L 256 96 C 256 0 394 0 394 96 L 394 330 Z"
  [
    solid(0x9cc4da, arch),
    shade(0xf7e6b8, 1, 50, box(240, 200, 180, 160)),
    shade(white, 0.9, 6, oval(352, 96, 34, 9) + dot(346, 86, 13)),
    fill(0x5f8a56, "M 256 290 Q 330 236 394 268 L 394 330 L 256 330 Z"),
    fill(0x7a6c70, "M 344 262 L 344 226 L 352 196 L 360 226 L 360 242 L 378 242 L 378 266 Z"),
    line(0x3a2a1c, 4, "M 325 20 L 325 330 M 256 120 L 394 120 M 256 186 L 394 186"),
    line(0x3a2a1c, 27, arch),
    line(0xa8987a, 22, arch),
  ]
}

pub fn tapestry() -> List<Mark> {
  outline = "M 250 0 L 396 0 L 396 334 L 323 378 L 250 334 Z"
  var marks: List<Mark> = [solid(0x223a78, outline)]
  for row in 0..8 {
    for across in 0..3 {
      marks.push(lily(280.0 + 42.0 * F64(across) + 21.0 * F64(row % 2), 36.0 + 42.0 * F64(row)))
    }
  }

  marks + [
    line(0xd6a640, 20, outline),
    line(0x8f1d26, 13, outline),
    shade(black, 0.3, 12, box(290, 0, 12, 380) + box(352, 0, 12, 380)),
  ]
}

fn lily(x: F64, y: F64) -> Mark {
  petals = oval(x, y - 3.0, 3.4, 11) + dots(4, [(x - 7.0, y), (x + 7.0, y)])
  fill(0xe0b850, petals + box(x - 6.0, y + 5.0, 12, 2.4) + dot(x, y + 11.0, 2.6))
}
