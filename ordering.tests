import ./tests/words { directory_of }

// Takes words such as `ou=a/cn=b`, which is an entry and its manager. Returns the names of the
// first entry and its prerequisites.
fn prerequisites(words: Str) -> Text {
  directory = directory_of(:original, "manager", words)
  first = directory.entries.filter(entry => entry.line == 1).map(entry => entry.name.key)
  keys = with_prerequisites(Set.of(first), directory.entries.map(entry => Step { entry }))
  directory.entries
    .filter(entry => keys.has(entry.name.key))
    .map(entry => entry.name.text)
    .join(" ")
}

test "the entries above one are its prerequisites, and those under it or that name it aren't" {
  expect prerequisites("o=3,o=2,o=1 o=2,o=1 o=1 o=4,o=3,o=2,o=1 o=5/o=3,o=2,o=1")
    == "o=1 o=2,o=1 o=3,o=2,o=1"
}

test "so are those that it names, and theirs in turn, whatever their order" {
  expect prerequisites("o=2/o=5,o=4 o=5,o=4 o=4/o=1 o=1/o=3 o=3 o=6") == "o=1 o=2 o=3 o=4 o=5,o=4"
}

test "within a ring, only an entry above is a prerequisite" {
  expect prerequisites("o=2/o=1 o=1/o=2") == "o=2"
  expect prerequisites("o=1/o=2,o=1 o=2,o=1") == "o=1"
  expect prerequisites("o=2,o=1 o=1/o=2,o=1") == "o=1 o=2,o=1"
}
