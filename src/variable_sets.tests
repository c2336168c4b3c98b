import random

// Most masks are the same few, so that there are parts of all lengths, with gaps between them.
fn random_masks(edit rng: random.Rng, instruction_count: Int) -> List<u64> {
  common = rng.choice([u64.max_value(), 1 << 63, 0x5555]) else 0
  List.filled_by(instruction_count, _ => match rng.below(6) {
    0 => 0
    1 => u64(1) << rng.below(group_size)
    else => common
  })
}

test "each set has just the variables that it was given" {
  for seed in 0..200 {
    var rng = random.new(seed), sets = VariableSets.new(5)
    groups = List.filled_by(seed % 9, _ => random_masks(edit rng, 5))
    for group, masks in groups {
      pairs = List.filled_by(5, at => (Address(at), masks[at]))
      sets.add_group(group * group_size, pairs.filter(each => each.1 != 0))
    }

    for at in 0..5 {
      all = List.filled_by(groups.size * group_size, variable => Variable(variable))
      expected = all.filter(each => (groups[each / group_size][at] >> (each % group_size)) & 1 == 1)
      expect sets.list(at) == expected
      expect all.filter(variable => sets.contains(at, variable)) == expected
    }
  }
}

test "large sets that are alike take one part each, wherever they start" {
  var sets = VariableSets.new(1000)
  for group in 0..100 {
    sets.add_group(
      group * group_size,
      List.filled_by(10 * (group + 1), at => (Address(at), u64(group + 1))),
    )
  }

  expect sets.rows.all(row => row.size == 1)
}
