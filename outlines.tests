fn key_of(path: [Bool]) -> List<u8> {
  path.first_items(4).flat_map(is_a => concat([if is_a { "a," } else { "a b," }]))
}

test "the nearest key is the longest that a key starts with" (
  paths: List<List<Bool>>,
  path: List<Bool>,
) {
  keys = paths.map(other => key_of(other)).sorted()
  outline = Outline.of(keys)
  for key in keys + [key_of(path)] + keys.map(top => top + key_of(path)) {
    longest = keys.filter(top => key.starts_with(top)).map(top => top.size).max()
    expect outline.nearest(key).map(at => copy keys[at]) == longest.map(size => copy key[..size])
  }
}

test "a key's descendants are the others that start with it" (
  paths: List<List<Bool>>,
  path: List<Bool>,
) {
  keys = paths.map(other => key_of(other)).sorted()
  for top in keys + [key_of(path)] {
    expect Outline.of(keys).has_descendant_of(top)
      == keys.any(key => key != top and key.starts_with(top))
  }
}
