// The hats. Each begins with a solid, so that a later background can be painted around it.
import ./color { Color, black, white }
import ./mark { Mark, box, dot, dots, fill, line, oval, shade, solid }

const gold: Color = 0xdcae45
const dark_gold: Color = 0x7d5716

fn shadow_side() -> Mark { shade(black, 0.45, 24, box(236, 0, 140, 220)) }

fn gleam(x: F64, y: F64) -> Mark { shade(white, 0.28, 16, oval(x, y, 14, 30)) }

pub fn tricorn() -> List<Mark> {
  edge = "M 72 150 C 96 120 118 88 150 92 C 176 98 184 150 200 178 C 216 150 224 98 250 92 "
    + "C 282 88 304 120 328 150"
  [
    solid(0x191820, "M 136 120 C 140 52 260 52 264 120 L 200 190 Z"),
    gleam(180, 90),
    solid(0x272533, "{edge} C 300 176 250 166 200 192 C 150 166 100 176 72 150 Z"),
    gleam(136, 130),
    shadow_side(),
    line(gold, 11, edge),
    line(dark_gold, 1.2, edge),
    solid(0xb5262c, dot(262, 132, 17)),
    fill(0xefe6d2, dot(262, 132, 11)),
    fill(0x2a3f86, dot(262, 132, 5.5)),
  ]
}

pub fn top_hat() -> List<Mark> {
  [
    solid(0x1d1c22, "M 90 150 C 110 132 290 132 310 150 C 310 186 90 186 90 150 Z"),
    line(0x585664, 3, "M 90 150 C 90 186 310 186 310 150"),
    solid(
      0x26252d,
      "M 126 30 C 150 14 250 14 274 30 Q 258 90 266 150 C 240 166 160 166 134 150 Q 142 90 126 30 Z",
    ),
    shade(white, 0.3, 10, box(160, 34, 12, 110)),
    line(0x585664, 1.6, "M 126 30 C 150 44 250 44 274 30"),
    line(0x9d2433, 20, "M 130 134 C 160 152 240 152 270 134"),
    shadow_side(),
    line(gold, 3, box(190, 138, 20, 19)),
  ]
}

pub fn plumed_hat() -> List<Mark> {
  plume = "M 150 122 C 140 60 200 22 262 30 C 316 36 348 84 338 128 C 326 112 322 116 314 100 "
    + "C 304 104 298 86 288 86 C 276 88 268 74 254 78 C 220 74 180 92 150 122 Z"
  var marks: List<Mark> = [
    solid(0x5b1f45, "M 58 186 C 60 140 250 96 338 132 C 330 170 120 204 58 186 Z"),
    shadow_side(),
    line(0xb0719a, 3, "M 58 186 C 120 204 330 170 338 132"),
    solid(0x74295a, "M 126 156 C 112 70 256 52 270 136 C 230 158 170 166 126 156 Z"),
    gleam(150, 120),
    line(gold, 9, "M 124 151 C 170 161 230 153 272 131"),
    solid(0xf3ecdc, plume),
    shade(0x6f6a86, 0.5, 12, oval(280, 104, 70, 22)),
    line(0xa79d88, 1.6, "M 150 122 C 180 50 290 26 336 120"),
  ]
  for at in 0..11 {
    (x, y) = (172.0 + 14.0 * F64(at), 56.0 + 1.2 * F64((at - 5) * (at - 5)))
    marks.push(
      line(0xa79d88, 1, "M {x + 12.0} {y - 22.0} L {x} {y} L {x + 16.0} {y + 24.0}", opacity: 0.7)
    )
  }

  marks
}

pub fn crown() -> List<Mark> {
  points = "M 128 166 L 106 78 L 142 116 L 152 58 L 180 110 L 200 42 L 220 110 L 248 58 L 258 116 "
    + "L 294 78 L 272 166 C 240 152 160 152 128 166 Z"
  [
    solid(0x8d1626, "M 130 150 C 116 54 284 54 270 150 Z"),
    shadow_side(),
    solid(gold, points),
    gleam(164, 120),
    line(dark_gold, 2, "M 120 140 C 160 124 240 124 280 140 M 126 162 C 160 148 240 148 274 162"),
    fill(0xb0182c, dots(6.5, [(140.0, 147.0), (200.0, 140.0), (260.0, 147.0)])),
    fill(0x1d6b52, dots(5, [(170.0, 141.5), (230.0, 141.5), (200.0, 106.0)])),
    shadow_side(),
    solid(0xf3ecdc, dots(7, [
      (106.0, 76.0), (152.0, 56.0), (200.0, 40.0), (248.0, 56.0), (294.0, 76.0),
    ])),
  ]
}

pub fn straw_hat() -> List<Mark> {
  var marks: List<Mark> = [solid(0xd9b76a, oval(200, 150, 142, 36))]
  for ring in 0..6 {
    weave = oval(200, 150, 134.0 - 11.0 * F64(ring), 33.0 - 3.0 * F64(ring))
    marks.push(line(0x98732f, 1.1, weave, opacity: 0.7))
  }

  marks
    + [
      shadow_side(),
      solid(0xe3c47c, "M 134 148 C 126 66 274 66 266 148 C 236 164 164 164 134 148 Z"),
      line(0x98732f, 1.1, "M 140 112 Q 200 128 260 112 M 150 100 Q 200 112 250 100", opacity: 0.7),
      line(0x4c7fb0, 17, "M 130 138 C 164 156 236 156 270 138"),
      shadow_side(),
    ]
    + flower(0xf5efe0, 172, 146)
    + flower(0xf0c93f, 128, 142)
    + flower(0xd2352c, 149, 134)
}

fn flower(petal: Color, x: F64, y: F64) -> List<Mark> {
  petals = [
    (x, y - 9.0),
    (x + 9.0, y - 3.0),
    (x + 5.5, y + 7.5),
    (x - 5.5, y + 7.5),
    (x - 9.0, y - 3.0),
  ]
  [solid(petal, dots(7, petals) + dot(x, y, 6)), fill(0x4a2c12, dot(x, y, 4))]
}

pub fn turban() -> List<Mark> {
  wraps = "M 200 164 Q 150 150 104 156 M 200 164 Q 160 122 104 120 M 200 164 Q 176 104 124 86 "
    + "M 200 164 Q 250 150 296 156 M 200 164 Q 240 122 296 120 M 200 164 Q 224 104 276 86 "
    + "M 170 112 Q 200 84 246 72"
  [
    solid(
      0x1f8580,
      "M 116 194 C 76 130 120 62 200 62 C 280 62 324 130 284 194 Q 240 186 200 166 Q 160 186 116 194 Z",
    ),
    gleam(146, 112),
    line(0x0c4447, 6, wraps, opacity: 0.7),
    line(gold, 1.5, wraps),
    shadow_side(),
    solid(0xf3ecdc, "M 198 140 C 178 90 186 40 222 16 C 228 56 218 104 202 140 Z"),
    line(0xa79d88, 1.2, "M 200 140 Q 200 70 220 20"),
    solid(gold, oval(200, 146, 15, 18)),
    fill(0xb0182c, oval(200, 146, 9, 12)),
    fill(white, dot(197, 141, 2.4), opacity: 0.8),
  ]
}

// This was a real fashion in Paris in 1778.
pub fn frigate() -> List<Mark> {
  waves = "M 108 168 Q 124 176 134 158 Q 150 172 166 154 Q 184 166 200 150 Q 218 166 234 154 "
    + "Q 250 172 266 158 Q 276 176 292 168"
  mast(150, 42) + mast(250, 46) + mast(200, 24) + [
    solid(
      0x5c3518,
      "M 84 104 L 126 114 L 264 114 L 268 102 L 304 100 C 300 130 286 150 270 156 L 140 156 C 120 146 110 122 84 109 Z",
    ),
    line(gold, 9, "M 110 127 L 300 127"),
    fill(0x1c1210, List.filled_by(7, at => box(136.0 + 21.0 * F64(at), 124, 7, 6)).join("")),
    shadow_side(),
    solid(
      0x4f86a8,
      "M 112 186 C 96 160 116 138 136 146 Q 152 132 168 143 Q 184 130 200 141 Q 216 130 232 143 Q 248 132 264 146 C 284 138 304 160 288 186 Q 200 152 112 186 Z",
    ),
    line(0xeef3f0, 3, waves),
    shadow_side(),
  ]
}

fn mast(x: F64, top: F64) -> List<Mark> {
  [
    solid(0x3b2210, box(x - 1.5, top - 8.0, 3, 124.0 - top)),
    solid(0xc22a2a, "M {x} {top - 9.0} L {x + 22.0} {top - 4.0} L {x} {top} Z"),
  ]
    + sail(x, top + 3.0, 16, 24)
    + sail(x, top + 30.0, 22, 78.0 - top)
}

fn sail(x: F64, top: F64, reach: F64, height: F64) -> List<Mark> {
  (left, right, middle, bottom) = (x - reach, x + reach, top + height / 2.0, top + height)
  cloth = "M {left} {top} L {right} {top} Q {right - 6.0} {middle} {right + 2.0} {bottom} "
    + "Q {x} {bottom - 7.0} {left - 2.0} {bottom} Q {left - 8.0} {middle} {left} {top} Z"
  [solid(0xf1e8d2, cloth), shade(0x6b5a40, 0.5, 8, box(right - 9.0, top, 16, height))]
}

pub fn fools_cap() -> List<Mark> {
  [
    solid(0xe0b030, "M 156 150 C 150 90 176 40 236 34 C 220 70 252 100 246 150 Z"),
    shadow_side(),
    solid(0xb8272f, "M 200 164 C 200 84 96 50 66 132 C 100 112 120 136 118 180 Z"),
    gleam(130, 104),
    solid(0x2c7448, "M 200 164 C 200 84 304 50 334 132 C 300 112 280 136 282 180 Z"),
    shadow_side(),
    solid(0xefe3c4, "M 114 166 C 150 138 250 138 286 166 L 286 188 C 250 162 150 162 114 188 Z"),
    fill(0x2a2440, dots(3.5, [
      (136.0, 166.0), (168.0, 159.0), (200.0, 157.0), (232.0, 159.0), (264.0, 166.0),
    ])),
    shadow_side(),
  ]
    + bell(66, 138)
    + bell(334, 138)
    + bell(242, 33)
}

fn bell(x: F64, y: F64) -> List<Mark> {
  [
    solid(gold, dot(x, y, 10)),
    line(dark_gold, 1.6, "M {x} {y + 2.0} L {x} {y + 10.0}"),
    fill(white, dot(x - 3.0, y - 3.5, 2.4), opacity: 0.8),
  ]
}
