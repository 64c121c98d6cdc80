import ./helpers { sample_gaugings }

fn found(typed: Str) -> List<Size> { Query.new(typed).find(sample_gaugings()) }

test "with nothing typed, every gauging is found in date order" {
  expect found(each("", "  ")) == [0, 1, 2, 3, 4]
}

test "a site or a party is found by some of its letters, in any case and without accents" {
  expect found("mbr") == [0, 2]
  expect found("OKAF") == [1, 2]
  expect found(each("muller", "MÜLLER")) == [3]
}

test "digits find only the dates that have them side by side" {
  expect found("2025") == [3, 4]
  expect found("2024-1") == [2]
  expect found("-05-") == [1]
}

test "every fragment has to match, in any order, and each within one field" {
  expect found(each("reid 2024 mill", "mill reid")) == [0]
  expect found(each("ford okafor", "fordreid")).is_empty()
}

test "the best match comes first" { expect found("for") == [4, 1, 2] }

test "the characters that matched are known" {
  expect Query.new("mb 05").match_offsets("Mill Bridge") == [0, 5]
  expect Query.new("mb 05").match_offsets("2024-05-20") == [5, 6]
}

test "whatever is typed, no gauging is found twice" (typed: Text) {
  indexes = found(typed)
  expect Set.of(indexes).size == indexes.size and indexes.all(index => index < 5)
}
