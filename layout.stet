// What a plan's change file has to hold, byte for byte. It's only for claims: writing.stet is
// proved to write this, and mustn't share its code.

import ./entries { Entry, Field, is_replaced_whole }
import ./lines { line_bytes }
import ./modifications { Modification }
import ./names { Name }
import ./plans { ModifiedEntry, Plan }

// There's one record for each step, in the plan's order.
pub spec fn file_bytes(plan: Plan) -> List<u8> {
  line_bytes("version", "1")
    + plan.added.flat_map(entry => addition_bytes(entry))
    + plan.modified.flat_map(modification_bytes)
    + plan.deleted.flat_map(entry => heading_bytes(entry.name, "delete"))
}

pub spec fn heading_bytes(name: Name, change_type: Str) -> List<u8> {
  "\n".bytes + line_bytes("dn", name.text) + line_bytes("changetype", change_type)
}

pub spec fn addition_bytes(entry: Entry) -> List<u8> {
  heading_bytes(entry.name, "add") + keys_of(entry.fields)
    .flat_map(key => values_bytes(label_of(entry.fields, key), values_of(entry.fields, key)))
}

pub spec fn modification_bytes(entry: ModifiedEntry) -> List<u8> {
  Modification { removed, added } = entry.modification
  heading_bytes(entry.name, "modify") + keys_of(removed + added).flat_map(key => {
    label = label_of(removed + added, key)
    attribute_bytes(key, label, values_of(removed, key), values_of(added, key))
  })
}

pub spec fn attribute_bytes(key: Str, label: [u8], lost: [[u8]], gained: [[u8]]) -> List<u8> {
  operations_on(key, lost, gained).flat_map(step => operation_bytes(step.verb, label, step.values))
}

spec data Operation { verb: Str, values: List<[u8]> }

spec fn operations_on(key: Str, lost: [[u8]], gained: [[u8]]) -> List<Operation> {
  if is_replaced_whole(key) { return [Operation { verb: "replace", values: gained }] }

  var operations: List<Operation> = []
  if not lost.is_empty() {
    operations = operations + [Operation { verb: "delete", values: lost }]
  }

  if not gained.is_empty() {
    operations = operations + [Operation { verb: "add", values: gained }]
  }

  operations
}

pub spec fn operation_bytes(operation: Str, label: [u8], values: [[u8]]) -> List<u8> {
  line_bytes(operation, label) + values_bytes(label, values) + "-\n"
}

pub spec fn values_bytes(label: [u8], values: [[u8]]) -> List<u8> {
  values.flat_map(value => line_bytes(label, value))
}

// The attributes' keys, in the order that they first appear.
pub spec fn keys_of(fields: [Field]) -> List<Str> {
  claim result.all_distinct(key => key)
  claim every key: Text {
    result.has(key) == any field in fields { field.attribute.key == key }
  }

  last = fields.last() else return []
  earlier = keys_of(fields[..fields.size - 1])
  if earlier.has(last.attribute.key) { earlier } else { earlier + [last.attribute.key[..]] }
}

// The first spelling of an attribute.
pub spec fn label_of(fields: [Field], key: Str) -> [u8] {
  first = fields.first_where(field => field.attribute.key == key) else return []
  first.attribute.text.bytes
}

// An attribute's values, in the order that they first appear. None is lost, made up or repeated.
pub spec fn values_of(fields: [Field], key: Str) -> List<[u8]> {
  claim result.all_distinct(value => value)
  claim every value: List<u8> {
    result.has(value) == any field in fields { field.attribute.key == key and field.value == value }
  }

  claim keys_of(fields).has(key) or result.is_empty()

  last = fields.last() else return []
  earlier = values_of(fields[..fields.size - 1], key)
  if last.attribute.key != key or earlier.has(last.value) {
    earlier
  } else {
    earlier + [last.value[..]]
  }
}
