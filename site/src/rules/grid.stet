// The portrait is divided into small square spots, and every observation is made of whole spots.

pub const columns = 80
pub const rows = 100
pub const spot_count = columns * rows

// Spots are numbered in reading order.
pub type Spot = Int where 0 <= it < spot_count

// Says of each spot whether it belongs to some shape.
pub type Mask = List<Bool> where it.size == spot_count

// The spot in this column and row, or the nearest one if that's off the portrait.
pub fn spot_at(column: Int, row: Int) -> Spot {
  claim if 0 <= column < columns and 0 <= row < rows {
    column_of(result) == column and row_of(result) == row
  }

  row.clamp(0, rows - 1) * columns + column.clamp(0, columns - 1)
}

pub fn column_of(spot: Spot) -> Int { spot % columns }

pub fn row_of(spot: Spot) -> Int { spot / columns }

// A rectangle of spots, which leaves out column `right` and row `bottom`.
pub data Field { left: Int, top: Int, right: Int, bottom: Int }

pub const whole_portrait = Field { left: 0, top: 0, right: columns, bottom: rows }

pub fn Field.has(self, spot: Spot) -> Bool {
  @left <= column_of(spot) < @right and @top <= row_of(spot) < @bottom
}

pub fn Field.spots(self) -> List<Spot> {
  claim every spot in result { @has(spot) }

  var inside = List<Spot>()
  for row in max(@top, 0)..min(@bottom, rows) {
    for column in max(@left, 0)..min(@right, columns) { inside.push(row * columns + column) }
  }

  inside
}
