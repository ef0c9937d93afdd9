// The entries of one file, indexed by name.

import ./attributes { Dialect }
import ./entries { Entry, RawEntry, share_id }
import ./lines { is_line_of }
import ./names { Name }
import ./reading
import ./refusals { File, Refusal }

// The entries are sorted by key, so each is followed directly by all of its descendants.
pub type Directory {
  pub readonly file: File,
  pub readonly dialect: Dialect,
  pub readonly entries: List<Entry>,
}
  claim is_sorted_by_name(@entries)

pub spec fn is_sorted_by_name(entries: [Entry]) -> Bool {
  every j in 0..entries.size {
    every i in 0..j { entries[i].name.key.less(entries[j].name.key) }
  }
}

pub spec fn Directory.has(self, name: Name) -> Bool {
  any entry in @entries { entry.name.key == name.key }
}

pub spec fn Directory.has_descendant_of(self, name: Name) -> Bool {
  any entry in @entries { name.is_above(entry.name) }
}

pub spec fn Directory.has_id_of(self, entry: Entry) -> Bool {
  any other in @entries { share_id(entry, other) }
}

pub spec fn Directory.has_distinct_ids(self) -> Bool {
  every j in 0..@entries.size {
    every i in 0..j { not share_id(@entries[i], @entries[j]) }
  }
}

pub spec fn Directory.is_blamed_by(self, refusal: Refusal) -> Bool {
  refusal.file == @file and any entry in @entries { entry.line == refusal.line }
}

// A copy is read in its export's dialect. If none is given, the file's own entries decide.
pub fn Directory.read(file: File, text: [u8], given: Dialect? = none) -> Directory fails Refusal {
  // No entry is lost, and the only new reason to refuse the file is a name that's used twice.
  claim if reading.read_entries(file, text) fails refusal { fails refusal }
  claim if reading.read_entries(file, text) returns found {
    succeeds == found.all_distinct(raw => raw.name.key)
      and if succeeds {
        result.dialect == (given else dialect_of(found))
          and is_permutation(result.entries, found.map(raw => Entry.of(raw, result.dialect)))
      }
  }

  claim if fails refusal { refusal.file == file and is_line_of(text, refusal.line) }
  claim if succeeds {
    result.file == file and every entry in result.entries { is_line_of(text, entry.line) }
  }

  found = reading.read_entries(file, text)
  dialect = given else dialect_of(found)
  var entries = List<Entry>()
  entries.reserve(found.size)
  for raw in take found { entries.push(Entry.of(raw, dialect)) }
  Directory.of(file, dialect, entries)
}

fn dialect_of(entries: [RawEntry]) -> Dialect {
  has_guid = entries.any(entry => entry.fields.any(field => field.attribute.role == :guid))
  if has_guid { :active_directory } else { :standard }
}

pub fn Directory.of(file: File, dialect: Dialect, take entries: List<Entry>) -> Directory
    fails Refusal {
  claim succeeds == (old entries).all_distinct(entry => entry.name.key)
  claim if succeeds {
    result.file == file
      and result.dialect == dialect
      and is_permutation(result.entries, old entries)
  }

  claim if fails refusal {
    refusal.file == file and any entry in old entries { entry.line == refusal.line }
  }

  entries.sort_by(entry => entry.name.key[..])
  for i in 1..entries.size {
    if entries[i - 1].name.key == entries[i].name.key {
      fail Refusal { file, line: entries[i].line, problem: :duplicate_entry }
    }
  }

  Directory { file, dialect, entries }
}

pub fn Directory.into_entries(take self) -> List<Entry> { take @entries }

pub fn Directory.find(self, key: [u8]) -> read Entry? {
  from self

  claim (result is not none) == any entry in @entries { entry.name.key == key }
  claim if result is some(found) { @entries.has(found) and found.name.key == key }

  entry = try @first_from(key)
  if entry.name.key == key { entry } else { none }
}

// Says for each entry whether the other directory lacks it, in one pass over both.
pub fn Directory.missing_from(self, other: Directory) -> List<Bool> {
  claim result.size == @entries.size
  claim every i in 0..result.size { result[i] == not other.has(@entries[i].name) }

  var missing = List<Bool>(), at = 0
  for i, entry in @entries {
    invariant every j in 0..at {
      every k in i..@entries.size { other.entries[j].name.key.less(@entries[k].name.key) }
    }

    rest = other.entries[at..]
    at += (rest.find_where(next => not next.name.key.less(entry.name.key)) else rest.size)
    missing.push(at == other.entries.size or other.entries[at].name.key != entry.name.key)
  }

  missing
}

// Returns the named entry if it's here, and otherwise its first descendant.
pub fn Directory.first_in_subtree(self, name: Name) -> read Entry? {
  from self

  claim (result is not none) == (@has(name) or @has_descendant_of(name))
  claim if result is some(found) {
    @entries.has(found) and name.is_above(found.name) == not @has(name)
  }

  entry = try @first_from(name.key)
  if entry.name.key.starts_with(name.key) { entry } else { none }
}

pub fn Directory.has_parent_of(self, name: Name) -> Bool {
  claim result == any entry in @entries { entry.name.key == name.parent_key() }

  @find(name.parent_key()) is not none
}

fn Directory.first_from(self, key: [u8]) -> read Entry? {
  from self

  claim if result is some(found) { @entries.has(found) and not found.name.key.less(key) }
  claim every entry in @entries {
    entry.name.key.less(key) or (result is some(found) and not entry.name.key.less(found.name.key))
  }

  @entries.get(@entries.partition_point(entry => entry.name.key.less(key)))
}
