// The original portrait. Every sitter has the same pose, so that any hat or smile fits her.
import ./color { Color, black, mix, white }
import ./mark { Mark, dot, fill, line, oval, shade, solid, whole_picture }

pub data Looks { skin: Color, hair: Color, eyes: Color, dress: Color }

// These will do where only her shape matters.
pub const any_looks = Looks { skin: 0xe9c19f, hair: 0x5a2f18, eyes: 0x5d7048, dress: 0x1f4a52 }

const shadow: Color = 0x3a1a10

pub fn plain_wall() -> List<Mark> {
  [solid(0x2c2418, whole_picture()), shade(0x77663f, 0.8, 90, oval(270, 220, 130, 170))]
}

// She has no mouth here, since each smile brings its own.
pub fn figure(looks: Looks) -> List<Mark> {
  hair_behind(looks.hair)
    + neck(looks.skin)
    + dress(looks.dress)
    + face(looks.skin)
    + eye(looks, 172, -1)
    + eye(looks, 228, 1)
    + nose(looks.skin)
    + hair_in_front(looks.hair)
    + earring(131)
    + earring(269)
}

fn hair_behind(hair: Color) -> List<Mark> {
  outline =
    "M 200 118 C 140 116 112 160 112 210 C 100 240 108 262 104 284 C 94 310 108 326 104 346 "
      + "C 104 378 136 388 160 380 L 240 380 C 264 388 296 378 296 346 C 292 326 306 310 296 284 "
      + "C 292 262 300 240 288 210 C 288 160 260 116 200 118 Z"
  var marks: List<Mark> = [solid(hair, outline), shade(black, 0.7, 22, oval(204, 320, 66, 70))]
  for curl in 0..9 {
    y = 222.0 + 17.0 * F64(curl)
    for x in [108.0 + 7.0 * F64(curl % 2), 266.0 - 7.0 * F64(curl % 2)] {
      marks.push(line(mix(hair, 0xffe0a8, 0.4), 2.2, ringlet(x, y), opacity: 0.4))
      marks.push(line(black, 3, ringlet(x, y + 7.0), opacity: 0.25))
    }
  }

  marks
}

fn ringlet(x: F64, y: F64) -> Text { "M {x} {y} Q {x + 12.0} {y + 13.0} {x + 27.0} {y + 3.0}" }

fn neck(skin: Color) -> List<Mark> {
  outline = "M 168 300 C 172 340 170 362 158 372 C 140 386 110 392 84 404 L 84 500 L 316 500 "
    + "L 316 404 C 290 392 260 386 242 372 C 230 362 228 340 232 300 Z"
  var marks: List<Mark> = [
    solid(skin, outline),
    shade(shadow, 0.6, 12, "M 160 290 L 240 290 L 244 372 C 220 352 190 350 168 326 Z"),
    shade(shadow, 0.35, 26, oval(300, 430, 50, 60)),
    shade(white, 0.3, 26, oval(170, 425, 50, 22)),
    shade(shadow, 0.22, 4, "M 140 394 Q 175 394 194 406 Q 170 400 140 398 Z"),
    shade(shadow, 0.22, 4, "M 260 394 Q 225 394 206 406 Q 230 400 260 398 Z"),
  ]
  for at in -5..=5 {
    marks.append(pearl(200.0 + 7.6 * F64(at), 390.0 - 0.8 * F64(at * at), 4))
  }

  marks
}

fn pearl(x: F64, y: F64, radius: F64) -> List<Mark> {
  [
    fill(0x8c8072, dot(x + 0.4, y + 0.6, radius + 0.3)),
    fill(0xe9e1d0, dot(x - 0.2, y - 0.2, radius * 0.85)),
    fill(white, dot(x - radius * 0.3, y - radius * 0.35, radius * 0.33)),
  ]
}

fn earring(x: F64) -> List<Mark> { [solid(0x8c8072, dot(x, 270, 6.5))] + pearl(x, 270, 6) }

fn dress(cloth: Color) -> List<Mark> {
  neckline = "M 104 394 C 120 446 160 466 200 466 C 240 466 280 446 296 394"
  outline = neckline + " C 346 404 372 450 378 500 L 22 500 C 28 450 54 404 104 394 Z"
  folds = "M 84 412 Q 62 450 60 500 M 98 440 Q 88 470 92 500 M 316 412 Q 338 450 340 500 "
    + "M 302 440 Q 312 470 308 500"
  var marks: List<Mark> = [
    solid(cloth, outline),
    shade(white, 0.3, 14, oval(66, 440, 13, 34)),
    shade(black, 0.55, 30, oval(340, 490, 80, 70)),
    line(black, 4, folds, opacity: 0.25),
    line(0xb98d3c, 34, neckline),
    line(cloth, 30, neckline),
    line(0xece2cb, 17, neckline),
    line(0x9c8c6c, 1, neckline),
  ]
  marks
    + [solid(0xc99a3d, oval(200, 478, 12, 14)), fill(0x8a1420, oval(200, 478, 7, 9))]
    + [fill(white, dot(197, 474, 2), opacity: 0.8)]
}

fn face(skin: Color) -> List<Mark> {
  outline =
    "M 200 138 C 152 138 130 176 131 226 C 132 262 140 290 160 312 C 174 327 188 333 200 333 "
      + "C 212 333 226 327 240 312 C 260 290 268 262 269 226 C 270 176 248 138 200 138 Z"
  [
    solid(skin, outline),
    shade(shadow, 0.5, 18, "M 250 150 C 256 220 258 280 206 336 L 290 336 L 290 150 Z"),
    shade(shadow, 0.25, 10, "M 136 190 C 132 250 146 300 184 336 L 110 336 L 110 190 Z"),
    shade(white, 0.3, 20, oval(186, 182, 32, 16)),
    shade(0xd0493f, 0.33, 18, dot(159, 260, 17)),
    shade(0xd0493f, 0.3, 18, dot(241, 260, 17)),
    shade(white, 0.2, 8, oval(196, 316, 11, 6)),
  ]
}

// `outward` is -1 for the eye on the left, and 1 for the other.
fn eye(looks: Looks, x: F64, outward: F64) -> List<Mark> {
  (inner, outer) = (x - 14.0 * outward, x + 15.0 * outward)
  lid = "M {inner} 225 C {inner + 6.0 * outward} 213 {outer - 7.0 * outward} 213 {outer} 224"
  brow = "M {inner} 204 Q {x + 5.0 * outward} 193 {outer + 6.0 * outward} 207 "
    + "Q {x + 5.0 * outward} 197 {inner} 207 Z"
  [
    shade(shadow, 0.28, 9, oval(x - 2.0 * outward, 218, 18, 10)),
    fill(mix(looks.hair, black, 0.3), brow, opacity: 0.85),
    fill(0xeee4d6, "{lid} Q {x} 235 {inner} 225 Z"),
    fill(mix(looks.eyes, black, 0.5), dot(x + 1.5, 222.5, 7)),
    fill(looks.eyes, dot(x + 1.7, 223, 5.6)),
    fill(0x140c08, dot(x + 1.5, 222.3, 3.1)),
    line(0x2e1710, 2.3, lid),
    line(shadow, 1, "M {inner} 219 Q {x} 205 {outer} 218", opacity: 0.45),
    line(shadow, 0.9, "M {inner} 226 Q {x} 235 {outer} 225", opacity: 0.45),
    fill(white, dot(x - 1.0, 220.5, 1.5)),
  ]
}

fn nose(skin: Color) -> List<Mark> {
  [
    shade(
      shadow,
      0.3,
      5,
      "M 208 212 C 204 232 210 246 214 260 L 203 262 C 206 246 202 230 204 214 Z",
    ),
    shade(mix(skin, white, 0.6), 0.6, 4, oval(197, 244, 2.5, 14)),
    shade(shadow, 0.4, 4, oval(202, 266, 10, 3)),
    line(shadow, 1.2, "M 190 255 Q 185 262 192 264 M 210 255 Q 215 262 208 264", opacity: 0.45),
    fill(shadow, oval(194, 263.5, 2.6, 1.4) + oval(206, 263.5, 2.6, 1.4), opacity: 0.7),
  ]
}

fn hair_in_front(hair: Color) -> List<Mark> {
  outline =
    "M 200 120 C 142 118 114 160 114 212 C 112 236 118 256 132 262 C 136 246 136 228 140 210 "
      + "C 160 196 190 180 200 154 C 210 180 240 196 260 210 C 264 228 264 246 268 262 "
      + "C 282 256 288 236 286 212 C 286 160 258 118 200 120 Z"
  gleam = mix(hair, 0xffe0a8, 0.45)
  var marks: List<Mark> = [
    shade(shadow, 0.4, 8, outline),
    solid(hair, outline),
    shade(gleam, 0.7, 14, oval(156, 160, 18, 20)),
    shade(black, 0.45, 20, oval(280, 200, 24, 70)),
  ]
  for strand in 0..7 {
    (top, out) = (122.0 + 5.0 * F64(strand), 84.0 - 3.5 * F64(strand))
    for side in [-1.0, 1.0] {
      sweep = "M 200 {top} C {200.0 + side * (out - 44.0)} {top + 8.0 * F64(strand)} "
        + "{200.0 + side * out} {160.0 + 5.0 * F64(strand)} {200.0 + side * (out - 2.0)} 240"
      marks.push(line(if strand % 2 == 0 { gleam } else { black }, 1.4, sweep, opacity: 0.3))
    }
  }

  marks
}
