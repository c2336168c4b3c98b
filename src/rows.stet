// Many short lists of numbers, stored end to end in one allocation.

pub type Rows { starts: List<Size>, items: List<Size> }

// Each pair is a row and an item for it. The items of a row stay in the order given.
pub fn Rows.new(row_count: Size, pairs: [(Size, Size)]) -> Rows {
  claim result.count() == row_count
  claim every row: Size {
    every item: Size {
      result.has(row, item) == pairs.has((row, item)) or row >= row_count
    }
  }

  var starts: List<Size> = List.filled(row_count + 1, 0)
  for done, (row, _) in pairs {
    invariant starts.size == row_count + 1
    invariant every r in 0..=row_count { starts[r] == count_in(pairs[..done], r) }
    invariant every pair in pairs[..done] { pair.0 <= row_count }

    starts[row] += 1
  }

  for row in 0..row_count {
    invariant starts.size == row_count + 1
    invariant every r in 0..=row_count {
      starts[r] == if r <= row { count_below(pairs, r + 1) } else { count_in(pairs, r) }
    }

    starts[row + 1] += starts[row]
  }

  // Each entry is now its row's end. Filling the row backward leaves it at the start.
  var items: List<Size> = List.filled(pairs.size, 0)
  for left, (row, item) in reverse pairs {
    invariant starts.size == row_count + 1 and items.size == pairs.size
    invariant every r in 0..=row_count {
      starts[r] == count_below(pairs, r) + count_in(pairs[..left], r)
    }

    invariant every r in 0..=row_count {
      every i in starts[r]..count_below(pairs, r + 1) { pairs.has((r, items[i])) }
    }

    invariant every k in left..pairs.size {
      starts[pairs[k].0] <= place_of(pairs, k) < count_below(pairs, pairs[k].0 + 1)
        and items[place_of(pairs, k)] == pairs[k].1
    }

    prove count_in(pairs[..left], row) < count_in(pairs, row)
    starts[row] -= 1
    items[starts[row]] = item
  }

  prove every r in 0..=row_count { starts[r] == count_below(pairs, r) }
  Rows { starts, items }
}

pub fn Rows.row(self, row: Size) -> [Size] {
  claim row < @count()
  claim every item: Size { result.has(item) == @has(row, item) }

  @items[@starts[row]..@starts[row + 1]]
}

pub spec fn Rows.count(self) -> Int { @starts.size - 1 }

pub spec fn Rows.has(self, row: Int, item: Int) -> Bool {
  0 <= row < @count()
    and any i in @starts[row]..@starts[row + 1] { i < @items.size and @items[i] == item }
}

// Where a pair's item goes.
spec fn place_of(pairs: [(Size, Size)], index: Int) -> Int {
  require 0 <= index < pairs.size

  count_below(pairs, pairs[index].0) + count_in(pairs[..index], pairs[index].0)
}

spec fn count_in(pairs: [(Size, Size)], row: Int) -> Int { pairs.count(pair => pair.0 == row) }
spec fn count_below(pairs: [(Size, Size)], row: Int) -> Int { pairs.count(pair => pair.0 < row) }

proof fn rows_follow_on(pairs: [(Size, Size)], row: Int) {
  about count_below(pairs, row)
  claim count_below(pairs, row + 1) == count_below(pairs, row) + count_in(pairs, row)
}

proof fn rows_are_in_order(pairs: [(Size, Size)], a: Int, b: Int) {
  about count_below(pairs, a), count_below(pairs, b)
  claim if a <= b { count_below(pairs, a) <= count_below(pairs, b) }
}

test "a row has its own items, in order" (pairs: List<(u8, Size)>, row: u8) {
  rows = Rows.new(3, pairs.map(((key, item)) => (Size(key % 3), item)))
  expect rows.row(row % 3) == pairs.filter(pair => pair.0 % 3 == row % 3).map(pair => pair.1)
}
