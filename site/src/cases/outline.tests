import ../art/mark { box, dot }
import ../rules/grid { spot_at }

fn size_of(mask: Mask) -> Int { mask.count(is_inside => is_inside) }

test "a path is flattened into a polygon for each of its parts" {
  polygons = flatten(box(0, 0, 10, 20) + "M 0 0 Q 10 20 20 0 Z")
  expect polygons.map(polygon => polygon.size) == [4, 11]
  expect polygons[0][2] == Point { x: 10, y: 20 }
  expect polygons[1][5] == Point { x: 10, y: 10 }
}

test "a mask has the spots whose middles are inside, less those that are spared" {
  mask = mask_of(flatten(box(11, 9, 40, 20)), spared: flatten(box(0, 0, 20, 500)))
  expect size_of(mask) == 6 * 4
  expect mask[spot_at(4, 2)] and mask[spot_at(9, 5)]
  expect not mask[spot_at(3, 2)] and not mask[spot_at(10, 5)] and not mask[spot_at(9, 6)]
}

test "a shape that runs off the picture is cut at the edge" {
  expect size_of(mask_of(flatten(box(-50, -50, 900, 900)))) == spot_count
}

test "a circle's mask has about its area" {
  expect 1240 < size_of(mask_of(flatten(dot(200, 200, 100)))) < 1270
}

test "a wrapping has room for all that it goes round" {
  shapes = flatten(dot(100, 100, 30) + box(200, 150, 60, 20))
  wrapping = wrap(shapes.flat_map(polygon => polygon), 8)
  expect size_of(mask_of(shapes, spared: [wrapping])) == 0
  expect mask_of([wrapping])[spot_at(34, 26)]
}
