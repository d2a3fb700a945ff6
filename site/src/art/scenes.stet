// The backgrounds that fill the whole picture. The sitter hides the middle of each.
import random
import ./color { Color, black, mix, white }
import ./mark { Mark, box, dot, fill, line, oval, shade, solid, whole_picture }

fn sky(above: Color, horizon: Color) -> List<Mark> {
  [solid(above, whole_picture()), shade(horizon, 1, 110, box(-100, 200, 600, 400))]
}

fn cloud(color: Color, x: F64, y: F64) -> Mark {
  puffs = oval(x, y, 52, 11) + dot(x - 16.0, y - 10.0, 16) + dot(x + 12.0, y - 14.0, 20)
  shade(color, 0.85, 7, puffs)
}

fn cypress(color: Color, x: F64, top: F64) -> Mark {
  solid(
    color,
    "M {x} {top} Q {x + 30.0} 340 {x + 12.0} 440 L {x - 12.0} 440 Q {x - 30.0} 340 {x} {top} Z",
  )
}

pub fn night() -> List<Mark> {
  var rng = random.new(1), marks = sky(0x0f1838, 0x35568c)
  for _ in 0..70 {
    (x, y, size) = (400.0 * rng.float(), 330.0 * rng.float(), 1.5 + 5.0 * rng.float() * rng.float())
    star = "M {x - size} {y} Q {x} {y} {x} {y - size} Q {x} {y} {x + size} {y} "
      + "Q {x} {y} {x} {y + size} Q {x} {y} {x - size} {y} Z"
    marks.push(fill(0xfbefb8, star))
  }

  marks + [
    shade(0xf7e9b0, 0.35, 30, dot(52, 62, 34)),
    solid(0xf7e9b0, "M 62 34 C 18 32 14 92 60 92 Q 72 91 79 82 C 46 86 38 48 62 34 Z"),
    solid(0x0d1626, "M 0 350 Q 60 320 140 350 Q 320 370 400 326 L 400 500 L 0 500 Z"),
    cypress(0x091019, 358, 200),
  ]
}

pub fn sea() -> List<Mark> {
  var marks = sky(0x6b9cba, 0xf0dcae) + [
    cloud(0xfaf3e2, 56, 76),
    cloud(0xfaf3e2, 352, 54),
    cloud(0xfaf3e2, 372, 204),
    line(
      0x33404c,
      1.6,
      "M 24 150 Q 32 142 38 152 Q 44 142 52 148 M 44 184 Q 50 178 55 186 Q 60 178 66 183",
    ),
    solid(0x27647a, box(0, 280, 400, 220)),
    shade(0x0c2c40, 0.9, 50, box(-50, 400, 500, 200)),
  ]
  for row in 0..11 {
    y = 290.0 + 9.0 * F64(row) + 0.8 * F64(row * row)
    crests = List.filled_by(12, at => {
      x = 36.0 * F64(at) - 18.0 * F64(row % 2)
      "M {x} {y} Q {x + 8.0} {y} {x + 12.0} {y - 4.0} Q {x + 16.0} {y} {x + 24.0} {y} "
    })

    marks.push(line(0xd9ebe6, 1.3, crests.join(""), opacity: 0.6))
  }

  marks + [
    solid(0x3b2210, "M 22 280 L 78 280 L 68 292 L 32 292 Z"),
    solid(0xfaf3e2, "M 51 222 Q 72 250 74 276 L 51 276 Z M 48 232 L 48 276 L 24 276 Z"),
  ]
}

pub fn volcano() -> List<Mark> {
  smoke =
    dot(348, 170, 18) + dot(362, 128, 28) + dot(344, 78, 40) + dot(384, 50, 44) + dot(286, 34, 44)
  lava = "M 342 214 Q 330 260 312 290 M 350 214 Q 354 270 340 330 M 357 214 Q 372 250 392 276"
  sky(0x3d1620, 0xe2702c) + [
    cloud(0x7c2c26, 50, 130),
    cloud(0xa8452a, 24, 226),
    shade(0x1f1417, 0.92, 9, smoke),
    shade(0xffcf55, 1, 16, oval(349, 204, 18, 30)),
    line(
      0xffdc70,
      2.2,
      "M 344 206 Q 332 170 316 178 M 350 206 L 350 160 M 355 206 Q 368 168 386 180",
    ),
    solid(
      0x2b181a,
      "M 220 400 Q 310 300 334 210 Q 350 217 364 210 Q 380 260 400 286 L 400 500 L 220 500 Z",
    ),
    line(0xf0561f, 5, lava),
    line(0xffcf55, 1.6, lava),
    solid(0x1c1113, "M 0 312 L 36 282 L 66 320 L 100 298 L 200 400 L 400 372 L 400 500 L 0 500 Z"),
  ]
}

pub fn garden() -> List<Mark> {
  sky(0x86b2c4, 0xeef0cc) + [
    cloud(white, 350, 70),
    cloud(white, 110, 36),
    solid(0x8fae8a, "M 0 270 Q 80 230 200 280 Q 330 220 400 256 L 400 500 L 0 500 Z"),
    solid(0x6a9648, "M 0 322 Q 200 340 300 300 Q 360 286 400 300 L 400 500 L 0 500 Z"),
    shade(0x24441f, 0.9, 44, box(-50, 410, 500, 200)),
    fill(
      0xdcc993,
      "M 340 290 Q 310 330 350 360 Q 380 390 360 440 L 400 440 Q 410 380 366 352 Q 326 326 346 290 Z",
    ),
    cypress(0x2a4c2c, 384, 190),
    solid(0x4a3018, "M 30 200 L 44 200 Q 42 320 52 372 L 20 372 Q 32 320 30 200 Z"),
    solid(0x35622e, dot(20, 196, 44) + dot(62, 214, 30) + dot(52, 160, 34) + dot(8, 136, 36)),
    shade(0xa6c560, 0.6, 14, dot(46, 150, 18) + dot(10, 124, 18) + dot(62, 204, 12)),
    fill(0xe8892a, mark.dots(4.5, [
      (22.0, 170.0), (56.0, 178.0), (36.0, 214.0), (70.0, 220.0), (14.0, 134.0),
    ])),
  ]
}

pub fn library() -> List<Mark> {
  bindings: [Color] = [0x7c2620, 0x2c4a3a, 0x8a6430, 0x26385c, 0x5a3420, 0xa8946a]
  var rng = random.new(2), marks: List<Mark> = [solid(0x1a0f08, whole_picture())]
  for shelf in 1..=6 {
    floor = 78.0 * F64(shelf)
    var x = 0.0
    while x < 400.0 {
      (width, height) = (10.0 + 9.0 * rng.float(), 46.0 + 18.0 * rng.float())
      binding = mix(bindings[rng.below(bindings.size)], black, 0.3 * rng.float())
      marks.push(fill(binding, box(x, floor - height, width - 1.5, height)))
      bands = box(x, floor - height + 8.0, width - 1.5, 2) + box(x, floor - 11.0, width - 1.5, 2)
      marks.push(fill(0xd2a84c, bands, opacity: 0.7))
      x += width
    }

    marks.push(fill(0x6b4220, box(0, floor, 400, 9)))
  }

  marks + [shade(black, 0.6, 60, oval(210, 290, 120, 190))]
}
