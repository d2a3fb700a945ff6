// Helpers for holding a canvas to the rules, spot by spot.
import test_tabs { BrowserTab, TestColor, css }
import ../art/color { Color }
import ../art/mark { picture_width }
import ../art/sitter
import ../cases/outline { flatten, mask_of, middle_of }
import ../rules/grid { Field, Mask, Spot, column_of, columns, row_of, rows, spot_at, spot_count }
import ../rules/painting { Painting }

pub fn every_spot() -> List<Spot> { List.filled_by(spot_count, at => at) }

// The color at the middle of each of these spots.
pub fn colors(tab: BrowserTab, spots: [Spot], canvas: Str = "canvas.portrait") -> List<TestColor> {
  scale = tab.bounding_box(css(canvas)).width / picture_width
  spots.map(spot => tab.color_at(css(canvas), middle_of(spot).x * scale, middle_of(spot).y * scale))
}

pub fn color(tab: BrowserTab, spot: Spot) -> TestColor { colors(tab, [spot])[0] }

// Whether an outline or a shade is drawn over each of these spots.
pub fn is_inked(tab: BrowserTab, spots: [Spot]) -> List<Bool> {
  colors(tab, spots, canvas: "canvas.outlines").map(color => color.a > 0)
}

// The most by which any channel differs.
pub fn distance(one: TestColor, other: TestColor) -> Int {
  max((one.r - other.r).abs(), max((one.g - other.g).abs(), (one.b - other.b).abs()))
}

pub fn rgb(color: Color) -> TestColor {
  TestColor { r: color >> 16, g: (color >> 8) & 0xff, b: color & 0xff, a: 255 }
}

// Whether the spots all around this one are on the same side of a shape's edge.
pub fn is_clear_of(shape: Mask, spot: Spot) -> Bool {
  [-1, 0, 1].all(down => [-1, 0, 1].all(across => {
    shape[spot_at(column_of(spot) + across, row_of(spot) + down)] == shape[spot]
  }))
}

// An edge runs through some spots, so those are left out. That includes the ones along the frame,
// since a patch may end in their outer half.
pub fn clear_spots(painting: Painting) -> List<Spot> {
  inner = Field { left: 1, top: 1, right: columns - 1, bottom: rows - 1 }
  inner.spots().filter(spot => painting.patches.all(patch => is_clear_of(patch.area, spot)))
}

// The spots that are well outside a shape.
pub fn away_from(shape: Mask) -> Mask {
  every_spot().map(spot => not shape[spot] and is_clear_of(shape, spot))
}

// Where a scan or a tracing has nothing of the original but a blank ground.
pub fn away_from_sitter() -> Mask {
  solids = sitter.figure(sitter.any_looks).filter(mark => mark.touch == :solid)
  away_from(mask_of(solids.flat_map(mark => flatten(mark.path))))
}

// Whether the patch is only painted to match here. A smile's lines stray outside its figure.
pub fn is_plain(patch: painting.Patch, spot: Spot) -> Bool {
  patch.layer.motif.part == :hat and not patch.figure[spot] and is_clear_of(patch.figure, spot)
}
