// Many short lists of numbers, stored end to end in one allocation.

pub type Rows { starts: List<Size>, items: List<Size> }

// Each pair is a row and an item for it. The items of a row stay in the order given.
pub fn Rows.new(row_count: Size, pairs: [(Size, Size)]) -> Rows {
  var starts: List<Size> = List.filled(row_count + 1, 0)
  for (row, _) in pairs { starts[row] += 1 }
  for row in 0..row_count { starts[row + 1] += starts[row] }

  // Each entry is now its row's end. Filling the row backward leaves it at the start.
  var items: List<Size> = List.filled(pairs.size, 0)
  for (row, item) in reverse pairs {
    starts[row] -= 1
    items[starts[row]] = item
  }

  Rows { starts, items }
}

pub fn Rows.row(self, row: Size) -> [Size] { @items[@starts[row]..@starts[row + 1]] }

test "a row has its own items, in order" (pairs: List<(u8, Size)>, row: u8) {
  rows = Rows.new(3, pairs.map(((key, item)) => (Size(key % 3), item)))
  expect rows.row(row % 3) == pairs.filter(pair => pair.0 % 3 == row % 3).map(pair => pair.1)
}
