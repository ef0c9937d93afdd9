// Matches the entries of two files by their IDs, and works out what becomes of each name.

import ./directories { Directory }
import ./entries { Entry, Field, share_id }
import ./modifications { without }
import ./names { Name }
import ./outlines { Outline }
import ./refusals { Refusal }

// One end of a rename.
pub data Naming {
  name: Name,
  // The naming values that the entry doesn't have at the other end.
  dropped: List<Field>,
  // Whether it keeps one there that isn't in the other name.
  keeps_value: Bool,
}

fn Naming.of(take name: Name, entry: Entry, other: Entry) -> Naming {
  claim result.name == name

  left = without(entry.naming_fields(), other.naming_fields())
  lacked = without(without(left, other.fields), other.reserved_fields)

  // A directory never lets go of an ID, even if the other file doesn't show it.
  dropped = lacked.into_filtered(field => not field.is_id())
  Naming { name, keeps_value: not without(left, dropped).is_empty(), dropped }
}

// `deleteoldrdn` either keeps all of the values that a rename leaves, or drops them all.
pub fn Naming.is_split(self) -> Bool { @keeps_value and not @dropped.is_empty() }

pub data Rename { before: Naming, after: Naming }

pub fn Rename.reversed(self) -> Rename { Rename { before: @after, after: @before } }

// The entries that need a rename of their own, in the order of their old names. Those under them go
// along.
pub type Renames {
  pub readonly list: List<Rename>,
  // Whether the directory rewrites the references at or under a name that changes.
  pub readonly are_followed: Bool,
  old_names: Outline,
}
  claim @old_names.keys.size == @list.size
  claim every i in 0..@list.size { @old_names.keys[i] == @list[i].before.name.key }

pub const no_renames = Renames { list: [], are_followed: false, old_names: Outline.of([]) }

// Entries are visited from the root down, so the renames above each one are already known.
pub fn Renames.between(before: Directory, after: Directory, are_followed: Bool = false) -> Renames {
  claim result.are_followed == are_followed

  // No rename is guessed.
  claim every rename in result.list { is_by_id(rename, before, after) }

  // An entry whose ID is in both files ends up with its new name.
  claim if after.has_distinct_ids() { result.lead_to(before.entries, after) }

  var renames = Renames { list: [], are_followed, old_names: Outline.of([]) }
  by_id = entries_by_id(after)
  for i, entry in before.entries {
    invariant every key in renames.old_names.keys {
      every k in i..before.entries.size { key.less(before.entries[k].name.key) }
    }

    invariant if after.has_distinct_ids() { renames.lead_to(before.entries[..i], after) }

    id = entry.id() else continue
    if by_id.get(id) is some(other) { renames.add_if_needed(entry, other) }
  }

  renames
}

spec fn is_by_id(rename: Rename, before: Directory, after: Directory) -> Bool {
  any a in before.entries {
    any b in after.entries {
      share_id(a, b)
        and rename.before.name.key == a.name.key
        and rename.after.name.key == b.name.key
    }
  }
}

pub spec fn Renames.lead_to(self, entries: [Entry], after: Directory) -> Bool {
  every a in entries {
    every b in after.entries {
      if share_id(a, b) { @new_key(a.name.key) == b.name.key }
    }
  }
}

fn Renames.add_if_needed(edit self, entry: Entry, other: Entry) {
  proved require every key in @old_names.keys { key.less(entry.name.key) }

  claim @are_followed == old @are_followed
  claim every key in @old_names.keys { not entry.name.key.less(key) }
  claim every rename in @list {
    (old @list).has(rename)
      or (rename.before.name.key == entry.name.key and rename.after.name.key == other.name.key)
  }

  claim @new_key(entry.name.key) == other.name.key
  claim every key: List<u8> {
    if key.less(entry.name.key) { @new_key(key) == (old self).new_key(key) }
  }

  carried = @new_name(entry.name)
  if carried.key == other.name.key { return }

  // A new spelling of the same parent isn't a change.
  name = if carried.parent_key() == other.name.parent_key() {
    other.name.moved(other.name.parent_key(), carried.parent())
  } else {
    copy other.name
  }

  @old_names.push(entry.name.key)
  @list.push(Rename {
    before: Naming.of(entry.name, entry, other),
    after: Naming.of(name, other, entry),
  })
}

fn entries_by_id(directory: Directory) -> Map<[u8], read Entry> {
  claim every id, entry in result { directory.entries.has(entry) and entry.id() == id }
  claim every entry in directory.entries {
    if entry.id() is some(id) { result.has(id) }
  }

  var by_id = Map<[u8], read Entry>()
  for entry in directory.entries {
    if entry.id() is some(id) { by_id[id] = entry }
  }

  by_id
}

pub spec fn Renames.has(self, name: Name) -> Bool {
  any rename in @list { rename.before.name.key == name.key }
}

// A name follows the nearest rename that's at or above it.
pub spec fn Renames.new_key(self, key: [u8]) -> List<u8> {
  opaque

  at = @list.find_last_where(rename => key.starts_with(rename.before.name.key)) else return key
  @list[at].after.name.key + key[@list[at].before.name.key.size..]
}

// An entry stays under another, unless there's a rename between them.
pub proof fn Renames.keeps_descendant(self, upper: Name, lower: Name) {
  require upper.is_above(lower), every rename in @list { not upper.is_above(rename.before.name) }

  claim @new_key(lower.key) == @new_key(upper.key) + lower.key[upper.key.size..]
}

// Returns the named entry's own rename.
pub fn Renames.find(self, name: Name) -> read Rename? {
  from self

  claim (result is not none) == @has(name)

  rename = @list[try @old_names.nearest(name.key)]
  if rename.before.name.key == name.key { rename } else { none }
}

// Says whether the name is at or under an old one.
pub fn Renames.changes(self, name: Name) -> Bool {
  claim result or @new_key(name.key) == name.key

  @old_names.covers(name.key)
}

// Says whether an entry under this name has a rename of its own.
pub fn Renames.has_any_under(self, name: Name) -> Bool {
  claim result == any rename in @list { name.is_above(rename.before.name) }

  @old_names.has_descendant_of(name.key)
}

// Returns what a name becomes once all of the renames have been made.
pub fn Renames.new_name(self, name: Name) -> Name {
  claim result.key == @new_key(name.key)

  at = @old_names.nearest(name.key) else return name
  name.moved(@list[at].before.name.key, @list[at].after.name)
}

// Returns the key of `new_name`, without the work of spelling it.
pub fn Renames.renamed_key(self, key: [u8]) -> List<u8> {
  claim result == @new_key(key)

  at = @old_names.nearest(key) else return key
  @list[at].after.name.key + key[@list[at].before.name.key.size..]
}

// Returns what a name becomes by just the renames above it.
pub fn Renames.carried_name(self, name: Name) -> Name {
  at = @old_names.nearest(name.parent_key()) else return name
  if name.key.is_empty() { return name }  // The root is taken as its own parent.
  name.moved(@list[at].before.name.key, @list[at].after.name)
}

// Returns the names that the renames give up, once those above them have been made. Every other old
// name is under one of these.
pub fn Renames.vacated(self) -> Outline {
  Outline.of(@list.map(rename => @carried_name(rename.before.name).key).sorted())
}

// Returns the directory as it stands once all of the renames have been made.
pub fn Renames.applied_to(self, take directory: Directory, edited: Directory) -> Directory
    fails Refusal {
  claim fails == @merge_entries_of(old directory)
  claim if fails refusal { (old directory).is_blamed_by(refusal) }
  claim if succeeds and @list.is_empty() { result == old directory }
  claim if succeeds {
    (every was in (old directory).entries {
      any now in result.entries { @carry(was, now) }
    })
      and (every now in result.entries {
        any was in (old directory).entries { @carry(was, now) }
      })
  }

  if @list.is_empty() { return directory }

  (file, dialect) = (directory.file, directory.dialect)
  var entries = List<Entry>()
  for i, entry in take directory.into_entries() {
    invariant entries.size == i
      and every k in 0..i { @carry((old directory).entries[k], entries[k]) }

    entries.push(@renamed(entry, edited))
  }

  Directory.of(file, dialect, entries)
}

// Whether two entries would end up with one name. The checks refuse such files first.
pub spec fn Renames.merge_entries_of(self, directory: Directory) -> Bool {
  not directory.entries.all_distinct(entry => @new_key(entry.name.key))
}

// Whether this is the same entry under its new name, with no values changed but by a rename.
pub spec fn Renames.carry(self, was: Entry, now: Entry) -> Bool {
  now.name.key == @new_key(was.name.key)
    and now.line == was.line
    and now.id() == was.id()
    and (now.fields == was.fields or @has(was.name) or @are_followed)
}

fn Renames.renamed(self, take entry: Entry, edited: Directory) -> Entry {
  claim @carry(old entry, result)

  if @find(entry.name) is some(rename) {
    gained = rename.after.dropped.filter(field => not field.is_reserved(edited.dialect))
    entry.fields = without(entry.fields, rename.before.dropped) + gained
  }

  entry.name = @new_name(entry.name)
  if @are_followed { @rewrite_references(edit entry.fields, entry.name, edited) }
  entry
}

// The directory chooses how to spell a reference that it rewrites, so the copy's spelling will do.
fn Renames.rewrite_references(self, edit fields: List<Field>, holder: Name, edited: Directory) {
  var rewritten = Set<ReferenceKey>()
  for edit field in fields {
    name = field.reference() else continue
    if not @changes(name) { continue }
    new_name = @new_name(name)
    field.value = copy new_name.text.bytes
    rewritten.add((field.attribute.key, new_name.key))
  }

  if rewritten.is_empty() { return }
  version = edited.find(holder.key) else return
  kept = version.fields.filter(field => is_among(field, rewritten))
  respelled = Set.of(kept.filter_map(reference_key))
  fields.retain(field => not is_among(field, respelled))
  fields.append(kept)
}

// The keys of an attribute, and of the name that it holds.
type ReferenceKey = (Text, List<u8>)

fn reference_key(field: Field) -> ReferenceKey? {
  (field.attribute.key, (try field.reference()).key)
}

fn is_among(field: Field, keys: Set<ReferenceKey>) -> Bool {
  reference_key(field) is some(key) and keys.has(key)
}

// Returns the list with each old name as it stands at its turn, given the positions in the order
// that they're renamed. An entry may move out of a unit before or after that's renamed.
pub fn Renames.in_turn(self, order: [Int]) -> List<Rename> {
  proved require every at in order { 0 <= at < @list.size }

  claim result.size == @list.size

  var renames = copy @list, is_done = List.filled(@list.size, false)
  for at in order {
    var above = @old_names.above[at]
    while above is some(i) and not is_done[i] {
      decreases (above else -1) + 1

      above = @old_names.above[i]
    }

    if above is some(i) {
      renames[at].before.name =
        @list[at].before.name.moved(@list[i].before.name.key, @list[i].after.name)
    }

    is_done[at] = true
  }

  renames
}
