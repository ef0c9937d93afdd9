// Matches the entries of two files by their IDs, and works out what becomes of each name.

import ./directories { Directory }
import ./entries { Entry, Field }
import ./modifications { missing_from }
import ./names { Name }
import ./outlines { Outline }

// One end of a rename.
pub data Naming {
  name: Name,
  // The naming values that the entry doesn't have at the other end.
  dropped: List<Field>,
  // Whether it keeps one there that isn't in the other name.
  keeps_value: Bool,
}

fn Naming.of(take name: Name, entry: Entry, other: Entry) -> Naming {
  claim result.name == name

  left = missing_from(other.naming_fields(), entry.naming_fields())
  dropped = missing_from(other.fields + entry.id_fields, left)
  Naming { name, keeps_value: not missing_from(dropped, left).is_empty(), dropped }
}

// `deleteoldrdn` either keeps all of the values that a rename leaves, or drops them all.
pub fn Naming.is_split(self) -> Bool { @keeps_value and not @dropped.is_empty() }

pub data Rename { before: Naming, after: Naming }

// The entries that need a rename of their own, in the order of their old names. Those under them go
// along.
pub type Renames { pub readonly list: List<Rename>, old_names: Outline }
  claim @old_names.keys.size == @list.size
  claim every i in 0..@list.size { @old_names.keys[i] == @list[i].before.name.key }

pub fn Renames.between(before: Directory, after: Directory) -> Renames {
  var renames = Renames { list: [], old_names: Outline.of([]) }
  by_id = entries_by_id(after)
  for entry in before.entries {
    id = entry.id() else continue
    other = by_id.get(id) else continue
    carried = renames.new_name(entry.name)
    if carried.key == other.name.key { continue }

    // A new spelling of the same parent isn't a change.
    name = if carried.parent_key() == other.name.parent_key() {
      other.name.moved(other.name.parent_key(), carried.parent())
    } else {
      copy other.name
    }

    renames.push(Rename {
      before: Naming.of(entry.name, entry, other),
      after: Naming.of(name, other, entry),
    })
  }

  renames
}

fn Renames.push(edit self, take rename: Rename) {
  proved require every key in @old_names.keys { key.less(rename.before.name.key) }

  @old_names.push(rename.before.name.key)
  @list.push(rename)
}

fn entries_by_id(directory: Directory) -> Map<[u8], read Entry> {
  var by_id = Map<[u8], read Entry>()
  for entry in directory.entries {
    if entry.id() is some(id) { by_id[id] = entry }
  }

  by_id
}

// Returns the named entry's own rename.
pub fn Renames.find(self, name: Name) -> read Rename? {
  from self

  rename = @list[try @old_names.nearest(name.key)]
  if rename.before.name.key == name.key { rename } else { none }
}

// Returns what a name becomes once all of the renames have been made.
pub fn Renames.new_name(self, name: Name) -> Name {
  at = @old_names.nearest(name.key) else return name
  name.moved(@list[at].before.name.key, @list[at].after.name)
}

// Returns what it becomes by just the renames above it.
pub fn Renames.carried_name(self, name: Name) -> Name {
  at = @old_names.nearest(name.parent_key()) else return name
  if name.key.is_empty() { return name }  // The root is taken as its own parent.
  name.moved(@list[at].before.name.key, @list[at].after.name)
}
