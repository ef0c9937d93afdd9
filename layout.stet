// What a plan's change file has to hold, byte for byte. It's only for claims: writing.stet is
// proved to write this, and mustn't share its code.

import ./attributes { Dialect, is_replaced_whole, role_of }
import ./entries { Entry, Field, holds }
import ./lines { is_label, line_bytes }
import ./modifications { Modification, turns }
import ./names { Name }
import ./plans { ModifiedEntry, Plan }
import ./renames { Rename }

pub spec fn file_bytes(plans: [Plan], dialect: Dialect) -> List<u8> {
  line_bytes("version", "1") + plans.flat_map(plan => plan_bytes(plan, dialect))
}

// There's one record for each step, in the plan's order.
pub spec fn plan_bytes(plan: Plan, dialect: Dialect) -> List<u8> {
  arriving_bytes(plan, dialect) + plan.modified.flat_map(modification_bytes) + leaving_bytes(plan)
}

pub spec fn arriving_bytes(plan: Plan, dialect: Dialect) -> List<u8> {
  plan.arriving.flat_map(step => match step.rename {
    some(at) => rename_bytes(plan.renames[at])
    none => addition_bytes(step.entry, dialect)
  })
}

pub spec fn leaving_bytes(plan: Plan) -> List<u8> {
  plan.leaving.flat_map(step => match step.rename {
    some(at) => rename_bytes(plan.renames[at])
    none => heading_bytes(step.entry.name, "delete")
  })
}

pub spec fn heading_bytes(name: Name, change_type: Str) -> List<u8> {
  "\n".bytes + line_bytes("dn", name.text) + line_bytes("changetype", change_type)
}

pub spec fn addition_bytes(entry: Entry, dialect: Dialect) -> List<u8> {
  heading_bytes(entry.name, "add") + keys_of(entry.fields).flat_map(key => {
    if not dialect.allows_in_addition(role_of(key)) { return [] }
    values_bytes(label_of(entry.fields, key), values_of(entry.fields, key))
  })
}

pub spec fn rename_bytes(rename: Rename) -> List<u8> {
  opaque

  Rename { before, after } = rename
  record = heading_bytes(before.name, "modrdn")
    + line_bytes("newrdn", after.name.first_component())
    + line_bytes("deleteoldrdn", if before.keeps_value { "0" } else { "1" })
  if before.name.parent_key() == after.name.parent_key() { return record }
  record + line_bytes("newsuperior", after.name.parent().text)
}

pub spec fn modification_bytes(entry: ModifiedEntry) -> List<u8> {
  Modification { removed, added } = entry.modification
  heading_bytes(entry.name, "modify") + keys_of(removed + added).flat_map(key => {
    label = label_of(removed + added, key)
    attribute_bytes(key, label, values_of(removed, key), values_of(added, key))
  })
}

pub spec fn attribute_bytes(key: Str, label: [u8], lost: [[u8]], gained: [[u8]]) -> List<u8> {
  opaque

  operations_on(key, lost, gained).flat_map(step => operation_bytes(step.verb, label, step.values))
}

spec data Operation { verb: Str, values: List<[u8]> }

spec fn operations_on(key: Str, lost: [[u8]], gained: [[u8]]) -> List<Operation> {
  if is_replaced_whole(key) { return [Operation { verb: "replace", values: gained }] }

  var operations: List<Operation> = []
  if not lost.is_empty() {
    operations = operations + [Operation { verb: "delete", values: lost }]
  }

  if not gained.is_empty() {
    operations = operations + [Operation { verb: "add", values: gained }]
  }

  operations
}

pub spec fn operation_bytes(operation: Str, label: [u8], values: [[u8]]) -> List<u8> {
  line_bytes(operation, label) + values_bytes(label, values) + "-\n"
}

pub spec fn values_bytes(label: [u8], values: [[u8]]) -> List<u8> {
  values.flat_map(value => line_bytes(label, value))
}

// The attributes' keys, in the order that they first appear.
pub spec fn keys_of(fields: [Field]) -> List<Str> {
  claim result.all_distinct(key => key)
  claim every key: Text {
    result.has(key) == any field in fields { field.attribute.key == key }
  }

  last = fields.last() else return []
  earlier = keys_of(fields[..fields.size - 1])
  if earlier.has(last.attribute.key) { earlier } else { earlier + [last.attribute.key[..]] }
}

// The first spelling of an attribute.
pub spec fn label_of(fields: [Field], key: Str) -> [u8] {
  claim if keys_of(fields).has(key) { is_label(result) }

  first = fields.first_where(field => field.attribute.key == key) else return []
  first.attribute.text.bytes
}

// An attribute's values, in the order that they first appear. None is lost, made up or repeated.
pub spec fn values_of(fields: [Field], key: Str) -> List<[u8]> {
  claim result.all_distinct(value => value)
  claim every value: List<u8> {
    result.has(value) == any field in fields { field.attribute.key == key and field.value == value }
  }

  claim keys_of(fields).has(key) or result.is_empty()

  last = fields.last() else return []
  earlier = values_of(fields[..fields.size - 1], key)
  if last.attribute.key != key or earlier.has(last.value) {
    earlier
  } else {
    earlier + [last.value[..]]
  }
}

// A directory that follows a modification's operations refuses no value in them, and ends up with
// just the values that were wanted.
pub proof fn operations_leave_the_right_values(
  before: [Field],
  change: Modification,
  after: [Field],
  field: Field,
) {
  require turns(before, change.removed, change.added, after)

  spec key = field.attribute.key
  spec operations = operations_on(key, values_of(change.removed, key), values_of(change.added, key))
  claim if keys_of(change.removed + change.added).has(key) {
    is_held_after(operations, field.value, holds(before, field)) == holds(after, field)
  } else {
    holds(before, field) == holds(after, field)
  }
}

// Whether an attribute has this value after these operations, by section 4.6 of RFC 4511. It's none
// if one of them adds the value when it's there, or deletes it when it isn't.
spec fn is_held_after(operations: [Operation], value: [u8], was_held: Bool) -> Bool? {
  first = operations.first() else return was_held
  is_named = first.values.has(value)
  is_held = match first.verb {
    "replace" => is_named
    "add" if not (is_named and was_held) => was_held or is_named
    "delete" if first.values.is_empty() => false
    "delete" if was_held or not is_named => was_held and not is_named
    else => return none
  }

  is_held_after(operations[1..], value, is_held)
}
