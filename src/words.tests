import random
import ./names

test "a name that's cut never takes more than its columns" (seed: u64) {
  var rng = random.new(seed)
  for columns in 0..=60 {
    name = names.awkward(edit rng)
    expect tui.display_width(keep_end(name, columns)) <= columns

    (from, to) = fit_pair(name, names.awkward(edit rng), columns)
    expect tui.display_width(from) + tui.display_width(to) <= columns
  }
}
