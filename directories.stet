// The entries of one file, indexed by name.

import ./entries { Entry }
import ./names { Name }
import ./reading
import ./refusals { File, Refusal }

// The entries are sorted by key, so each is followed directly by all of its descendants.
pub type Directory { pub readonly file: File, pub readonly entries: List<Entry> }

pub fn Directory.read(file: File, text: [u8]) -> Directory fails Refusal {
  var entries = reading.read_entries(file, text)
  entries.sort_by(entry => entry.name.key[..])
  for i in 1..entries.size {
    if entries[i - 1].name.key == entries[i].name.key {
      fail Refusal { file, line: entries[i].line, problem: :duplicate_entry }
    }
  }

  Directory { file, entries }
}

pub fn Directory.find(self, name: Name) -> read Entry? {
  from self

  entry = try @first_from(name)
  if entry.name.key == name.key { entry } else { none }
}

// Returns the named entry if it's here, and otherwise its first descendant.
pub fn Directory.first_in_subtree(self, name: Name) -> read Entry? {
  from self

  entry = try @first_from(name)
  if entry.name.key.starts_with(name.key) { entry } else { none }
}

fn Directory.first_from(self, name: Name) -> read Entry? {
  from self

  @entries.get(@entries.partition_point(entry => entry.name.key.less(name.key)))
}
