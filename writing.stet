// Writes plans as an LDIF change file.

import ./attributes { Attribute, Dialect, role_of }
import ./entries { Entry, Field }
import ./layout { keys_of, label_of, values_of }
import ./lines
import ./names { Name }
import ./plans { ModifiedEntry, Plan }
import ./renames { Rename }

pub fn change_file(plans: [Plan], dialect: Dialect) -> List<u8> {
  claim result == layout.file_bytes(plans, dialect)

  var out = List<u8>()
  lines.write(edit out, "version", "1")
  for plan in plans { write_plan(edit out, plan, dialect) }
  out
}

fn write_plan(edit out: List<u8>, plan: Plan, dialect: Dialect) {
  claim out == old out + layout.plan_bytes(plan, dialect)

  write_arriving(edit out, plan, dialect)
  for entry in plan.modified { write_modification(edit out, entry) }
  write_leaving(edit out, plan)
}

fn write_arriving(edit out: List<u8>, plan: Plan, dialect: Dialect) {
  claim out == old out + layout.arriving_bytes(plan, dialect)

  for step in plan.arriving {
    match step.rename {
      some(at) => write_rename(edit out, plan.renames[at])
      none => write_addition(edit out, step.entry, dialect)
    }
  }
}

fn write_leaving(edit out: List<u8>, plan: Plan) {
  claim out == old out + layout.leaving_bytes(plan)

  for step in plan.leaving {
    match step.rename {
      some(at) => write_rename(edit out, plan.renames[at])
      none => begin_record(edit out, step.entry.name, "delete")
    }
  }
}

fn begin_record(edit out: List<u8>, name: Name, change_type: Str) {
  claim out == old out + layout.heading_bytes(name, change_type)

  out.push('\n')
  lines.write(edit out, "dn", name.text)
  lines.write(edit out, "changetype", change_type)
}

fn write_addition(edit out: List<u8>, entry: Entry, dialect: Dialect) {
  claim out == old out + layout.addition_bytes(entry, dialect)

  begin_record(edit out, entry.name, "add")
  groups = by_attribute([], entry.fields)
  prove groups.keys() == keys_of(entry.fields)
  for key, group in groups {
    prove group.attribute.key == key and group.attribute.role == role_of(key)
    prove group.attribute.text.bytes == label_of(entry.fields, key)
    prove group.added.keys() == values_of(entry.fields, key)
    if dialect.allows_in_addition(group.attribute.role) {
      write_values(edit out, group.attribute.text, group.added)
    }
  }
}

fn write_rename(edit out: List<u8>, rename: Rename) {
  claim out == old out + layout.rename_bytes(rename)

  Rename { before, after } = rename
  begin_record(edit out, before.name, "modrdn")
  lines.write(edit out, "newrdn", after.name.first_component())
  lines.write(edit out, "deleteoldrdn", if before.keeps_value { "0" } else { "1" })
  if after.name.parent_key() != before.name.parent_key() {
    lines.write(edit out, "newsuperior", after.name.parent().text)
  }
}

fn write_modification(edit out: List<u8>, entry: ModifiedEntry) {
  claim out == old out + layout.modification_bytes(entry)

  begin_record(edit out, entry.name, "modify")
  change = entry.modification
  groups = by_attribute(change.removed, change.added)
  for key, group in groups {
    prove group.attribute.key == key
    prove group.attribute.text.bytes == label_of(change.removed + change.added, key)
    prove group.removed.keys() == values_of(change.removed, key)
    prove group.added.keys() == values_of(change.added, key)
    write_attribute(edit out, group)
  }
}

// Naming each value leaves alone whatever else the attribute has gained since the export. Deletions
// come first, since the directory may think that an old value and its new one are equal.
fn write_attribute(edit out: List<u8>, group: Group) {
  spec key = group.attribute.key
  claim out
    == old out
      + layout.attribute_bytes(key, group.attribute.text, group.removed.keys(), group.added.keys())

  label = group.attribute.text[..]
  if group.attribute.role == :replaced_whole {
    write_operation(edit out, "replace", label, group.added)
    return
  }

  // A deletion that named no values would delete them all.
  if not group.removed.is_empty() { write_operation(edit out, "delete", label, group.removed) }
  if not group.added.is_empty() { write_operation(edit out, "add", label, group.added) }
}

fn write_operation(edit out: List<u8>, operation: Str, label: Str, values: Set<[u8]>) {
  claim out == old out + layout.operation_bytes(operation, label, values.keys())

  lines.write(edit out, operation, label)
  write_values(edit out, label, values)
  out.extend("-\n")
}

fn write_values(edit out: List<u8>, label: Str, values: Set<[u8]>) {
  claim out == old out + layout.values_bytes(label, values.keys())

  for value in values { lines.write(edit out, label, value) }
}

// The values of one attribute, with its first spelling. A directory refuses a record that gives the
// same value twice.
type Group { attribute: read Attribute, removed: Set<[u8]> = Set(), added: Set<[u8]> = Set() }

// Returns a group for each attribute's key, in the order that they first appear.
fn by_attribute(removed: [Field], added: [Field]) -> Map<Str, Group> {
  claim result.keys() == keys_of(removed + added)
  claim are_grouped(result, removed, added)

  var groups = Map<Str, Group>()
  for i, field in removed {
    invariant groups.keys() == keys_of(removed[..i])
    invariant are_grouped(groups, removed[..i], [])

    edit group = groups.get_or_insert(field.attribute.key, Group { attribute: field.attribute })
    group.removed.add(field.value)
  }

  for i, field in added {
    invariant groups.keys() == keys_of(removed + added[..i])
    invariant are_grouped(groups, removed, added[..i])

    edit group = groups.get_or_insert(field.attribute.key, Group { attribute: field.attribute })
    group.added.add(field.value)
  }

  groups
}

spec fn are_grouped(groups: Map<Str, Group>, removed: [Field], added: [Field]) -> Bool {
  every key, group in groups {
    group.attribute.text.bytes == label_of(removed + added, key)
      and group.attribute.key == key
      and group.removed.keys() == values_of(removed, key)
      and group.added.keys() == values_of(added, key)
  }
}
