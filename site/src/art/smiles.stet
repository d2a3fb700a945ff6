// The mouths, which are all centered near (200, 288).
import ./color { Color, white }
import ./mark { Mark, dot, fill, line, oval, shade, solid }

const upper_lip: Color = 0x9c3f38
const lower_lip: Color = 0xc25c50
const gap: Color = 0x3d1210
const crease: Color = 0x6b3420

fn shine(x: F64, y: F64) -> Mark { shade(white, 0.45, 2, oval(x, y, 5, 1.2)) }

// Closed lips, whose corners are at these heights.
fn lips(half_width: F64, left_y: F64, right_y: F64) -> List<Mark> {
  (left, right) = (200.0 - half_width, 200.0 + half_width)
  parting = "M {left} {left_y} Q 192 290 200 289 Q 208 290 {right} {right_y}"
  [
    shade(crease, 0.35, 4, oval(201, 301, 11, 2.5)),
    solid(lower_lip, "{parting} Q 213 299 200 299 Q 187 299 {left} {left_y} Z"),
    shine(197, 293),
    solid(upper_lip, "{parting} Q 212 283 205 280 L 200 282 L 195 280 Q 188 283 {left} {left_y} Z"),
    line(gap, 2, parting),
  ]
}

pub fn original() -> List<Mark> { lips(19, 288, 288) }

pub fn quiet_smile() -> List<Mark> {
  [line(crease, 1.6, "M 177 278 Q 172 281 173 287 M 223 278 Q 228 281 227 287", opacity: 0.45)]
    + lips(24, 281, 281)
}

pub fn smirk() -> List<Mark> {
  [line(crease, 1.8, "M 223 269 Q 232 273 231 283", opacity: 0.55)] + lips(24, 291, 275)
}

pub fn frown() -> List<Mark> {
  folds = "M 178 294 Q 173 300 174 308 M 222 294 Q 227 300 226 308 M 191 312 Q 200 307 209 312"
  [line(crease, 1.8, folds, opacity: 0.5)] + lips(22, 299, 299)
}

pub fn grin() -> List<Mark> {
  teeth = "M 180 280 L 181 300 M 189 280 L 190 304 M 200 280 L 200 304 M 211 280 L 210 304 "
    + "M 220 280 L 219 300 M 170 282 Q 200 303 230 282"
  [
    line(crease, 1.8, "M 170 269 Q 161 274 163 285 M 230 269 Q 239 274 237 285", opacity: 0.5),
    solid(0xb04840, "M 166 276 Q 186 280 200 277 Q 214 280 234 276 C 226 316 174 316 166 276 Z"),
    solid(0xf7f0de, "M 171 280 Q 200 287 229 280 C 218 307 182 307 171 280 Z"),
    line(0x6e5a48, 0.9, teeth),
  ]
}

pub fn pout() -> List<Mark> {
  heart =
    "M 200 282 C 194 272 184 280 185 289 C 188 305 212 305 215 289 C 216 280 206 272 200 282 Z"
  [
    solid(0xc41e2f, heart),
    line(gap, 1.6, "M 185 289 Q 200 286 215 289"),
    fill(gap, oval(200, 288.5, 3.5, 2.4)),
    shine(197, 295),
    solid(0x1c1210, dot(163, 277, 3.6)),
  ]
}

pub fn moustache() -> List<Mark> {
  left = "M 200 271 C 186 263 178 280 166 277 C 159 275 159 268 163 264 C 148 268 152 289 172 288 "
    + "C 186 288 196 283 200 277 Z"
  right = "M 200 271 C 214 263 222 280 234 277 C 241 275 241 268 237 264 C 252 268 248 289 228 288 "
    + "C 214 288 204 283 200 277 Z"
  lips(18, 287, 287) + [
    solid(0x1e1410, "{left} {right}"),
    line(0x7a6250, 0.9, "M 196 274 Q 180 286 166 282 M 204 274 Q 220 286 234 282"),
  ]
}

pub fn tongue() -> List<Mark> {
  lips(22, 284, 284) + [
    solid(
      0xe0707c,
      "M 188 289 Q 200 286 213 289 C 218 312 210 321 202 321 C 192 321 185 310 188 289 Z",
    ),
    shade(gap, 0.7, 4, oval(200, 287, 16, 4)),
    line(0xa23a4c, 1.3, "M 200 291 Q 202 300 201 310"),
    shine(196, 312),
  ]
}

pub fn rose() -> List<Mark> {
  petals = "M 243 281 Q 249 277 249 284 Q 246 290 239 285 Q 236 275 246 273 Q 256 277 253 287 "
    + "M 235 288 Q 243 296 251 290 M 233 282 Q 232 272 241 270"
  lips(22, 284, 284) + [
    solid(0x37602c, "M 160 293 Q 200 287 238 281 L 238 285 Q 200 291 160 296 Z"),
    solid(0x4b7d38, "M 174 293 Q 162 296 162 308 Q 174 305 174 293 Z"),
    solid(0xc2182b, dot(244, 282, 13)),
    line(0x620a16, 1.4, petals),
  ]
}
