// Writes a plan as an LDIF change file.

import ./entries { Entry, Field, is_replaced_whole }
import ./lines
import ./names { Name }
import ./plans { ModifiedEntry, Plan }

pub fn change_file(plan: Plan) -> List<u8> {
  var out = List<u8>()
  lines.write(edit out, "version", "1")
  for entry in plan.added { write_addition(edit out, entry) }
  for entry in plan.modified { write_modification(edit out, entry) }
  for entry in plan.deleted { begin_record(edit out, entry.name, "delete") }
  out
}

fn begin_record(edit out: List<u8>, name: Name, change_type: Str) {
  out.push('\n')
  lines.write(edit out, "dn", name.text)
  lines.write(edit out, "changetype", change_type)
}

fn write_addition(edit out: List<u8>, entry: Entry) {
  begin_record(edit out, entry.name, "add")
  for _, group in by_attribute([], entry.fields) {
    for value in group.added { lines.write(edit out, group.label, value) }
  }
}

// Naming each value leaves alone whatever else the attribute has gained since the export. Deletions
// come first, since the directory may think that an old value and its new one are equal.
fn write_modification(edit out: List<u8>, entry: ModifiedEntry) {
  begin_record(edit out, entry.name, "modify")
  for key, group in by_attribute(entry.modification.removed, entry.modification.added) {
    if is_replaced_whole(key) {
      write_operation(edit out, "replace", group.label, group.added)
      continue
    }

    // A deletion that named no values would delete them all.
    if not group.removed.is_empty() {
      write_operation(edit out, "delete", group.label, group.removed)
    }

    if not group.added.is_empty() { write_operation(edit out, "add", group.label, group.added) }
  }
}

fn write_operation(edit out: List<u8>, operation: Str, label: Str, values: Set<[u8]>) {
  lines.write(edit out, operation, label)
  for value in values { lines.write(edit out, label, value) }
  out.extend("-\n")
}

// The values of one attribute. A directory refuses a record that gives the same value twice.
type Group { label: Str, removed: Set<[u8]> = Set(), added: Set<[u8]> = Set() }

// Returns a group for each attribute's key, in the order that they first appear.
fn by_attribute(removed: [Field], added: [Field]) -> Map<Str, Group> {
  var groups = Map<Str, Group>()
  for field in removed {
    edit group = groups.get_or_insert(field.attribute.key, Group { label: field.attribute.text })
    group.removed.add(field.value)
  }

  for field in added {
    edit group = groups.get_or_insert(field.attribute.key, Group { label: field.attribute.text })
    group.added.add(field.value)
  }

  groups
}
