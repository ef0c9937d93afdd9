// Finds the nearest of some names that's at or above another. Looking up each ancestor in turn
// would take quadratic time on a deep name.

// The sorted keys of some names, each with the position of its nearest ancestor among them.
pub type Outline { pub readonly keys: List<List<u8>>, pub readonly above: List<Int?> }
  claim @above.size == @keys.size and is_sorted(@keys)
  claim every i in 0..@keys.size { is_nearest(@above[i], @keys, i, @keys[i]) }

pub spec fn is_sorted(keys: [List<u8>]) -> Bool {
  every j in 0..keys.size {
    every i in 0..j { not keys[j].less(keys[i]) }
  }
}

// Whether this is the position of the last key before `end` that `key` starts with.
pub spec fn is_nearest(found: Int?, keys: [List<u8>], end: Int, key: [u8]) -> Bool {
  end <= keys.size
    and (if found is some(at) { 0 <= at < end and key.starts_with(keys[at]) })
    and every i in 0..end { i <= (found else -1) or not key.starts_with(keys[i]) }
}

pub fn Outline.of(keys: [List<u8>]) -> Outline {
  proved require is_sorted(keys)

  claim result.keys == keys

  var outline = Outline { keys: [], above: [] }
  for i, key in keys {
    invariant outline.keys == keys[..i]

    outline.push(key)
  }

  outline
}

pub fn Outline.push(edit self, key: [u8]) {
  proved require every earlier in @keys { not key.less(earlier) }

  claim @keys == old @keys + [key]

  above = @nearest_before(@keys.size, key)
  @keys.push(key)
  @above.push(above)
}

// Returns the position of the key itself if it's here, and otherwise of its nearest ancestor.
pub fn Outline.nearest(self, key: [u8]) -> Int? {
  claim is_nearest(result, @keys, @keys.size, key)

  @nearest_before(@keys.partition_point(other => not key.less(other)), key)
}

// Says whether the key is at or under one of these.
pub fn Outline.covers(self, key: [u8]) -> Bool {
  claim result == any top in @keys { key.starts_with(top) }

  @nearest(key) is not none
}

// Says whether one of these is under the key.
pub fn Outline.has_descendant_of(self, key: [u8]) -> Bool {
  claim result == any other in @keys { other != key and other.starts_with(key) }

  next = @keys.get(@keys.partition_point(other => not key.less(other))) else return false
  next.starts_with(key)
}

// Any ancestor of the key is also at or above the last key that sorts before it.
fn Outline.nearest_before(self, end: Int, key: [u8]) -> Int? {
  proved require 0 <= end <= @keys.size, every i in 0..end { not key.less(@keys[i]) }

  claim is_nearest(result, @keys, end, key)

  if end == 0 { return none }
  var at = end - 1
  while not key.starts_with(@keys[at]) {
    decreases at
    invariant 0 <= at < end and every i in at + 1..end { not key.starts_with(@keys[i]) }

    // The keys that are skipped aren't above this one, so they can't be above `key` either.
    prove every i in 0..at {
      if key.starts_with(@keys[i]) { @keys[at].starts_with(@keys[i]) }
    } by {
      // A key that sorts between an ancestor and its descendant is under that ancestor too.
      subtrees_are_contiguous(@keys[i], @keys[at], key)
    }

    at = try @above[at]
  }

  at
}

pub proof fn subtrees_are_contiguous(top: [u8], other: [u8], descendant: [u8]) {
  claim if descendant.starts_with(top) and not other.less(top) and not descendant.less(other) {
    other.starts_with(top)
  }

  if top.size > 0 and other.size > 0 and descendant.size > 0 {
    subtrees_are_contiguous(top[1..], other[1..], descendant[1..])
  }
}
