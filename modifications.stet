// The difference between two versions of one entry.

import ./attributes { is_replaced_whole }
import ./entries { Field, holds, same_values }

// Values to remove and then values to add. If an attribute is replaced whole and has changed, all
// of its old values are removed, and all of its new ones are added.
pub data Modification { removed: List<Field>, added: List<Field> }

// Values are compared byte for byte, in any order. Returns none if they're the same.
pub fn Modification.between(before: [Field], after: [Field]) -> Modification? {
  claim (result is none) == same_values(before, after)
  claim if result is some(change) { turns(before, change.removed, change.added, after) }
  claim if result is some(change) { turns(after, change.added, change.removed, before) }

  if before == after { return none }  // Most entries aren't edited.

  lost = without(before, after)
  gained = without(after, before)
  if lost.is_empty() and gained.is_empty() { return none }

  var replaced = Set<Text>()
  add_replaced_keys(edit replaced, lost)
  add_replaced_keys(edit replaced, gained)
  Modification { removed: widened(lost, replaced, before), added: widened(gained, replaced, after) }
}

pub fn Modification.reversed(take self) -> Modification {
  Modification { removed: take @added, added: take @removed }
}

// Says whether the two versions differ in one of these attributes.
pub fn differ_in(keys: Set<Text>, a: [Field], b: [Field]) -> Bool {
  claim result == any field in a + b {
    keys.has(field.attribute.key) and holds(a, field) != holds(b, field)
  }

  (without(b, a) + without(a, b)).any(field => keys.has(field.attribute.key))
}

// Returns the fields whose values the others lack.
pub fn without(fields: [Field], others: [Field]) -> List<Field> {
  claim every field: Field {
    holds(result, field) == (holds(fields, field) and not holds(others, field))
  }

  held = Set.of(others.map(field => (field.attribute.key[..], field.value[..])))
  fields.filter(field => not held.has((field.attribute.key[..], field.value[..])))
}

fn add_replaced_keys(edit keys: Set<Text>, fields: [Field]) {
  claim every key: Text {
    keys.has(key) == ((old keys).has(key) or (is_replaced_whole(key) and mentions(fields, key)))
  }

  for field in fields {
    if field.attribute.role == :replaced_whole { keys.add(field.attribute.key) }
  }
}

// Widens the changed fields to all of the entry's fields for each attribute that's replaced.
fn widened(changed: [Field], replaced: Set<Text>, all: [Field]) -> List<Field> {
  claim every field: Field {
    holds(result, field)
      == if replaced.has(field.attribute.key) { holds(all, field) } else { holds(changed, field) }
  }

  changed.filter(field => not replaced.has(field.attribute.key))
    + all.filter(field => replaced.has(field.attribute.key))
}

// Whether a directory that holds `before` accepts these removals and additions, and then holds
// exactly `after`. No value is removed only to be put back, unless it's replaced whole.
pub spec fn turns(before: [Field], removed: [Field], added: [Field], after: [Field]) -> Bool {
  every field: Field {
    if is_replaced_whole(field.attribute.key)
        and (mentions(removed, field.attribute.key) or mentions(added, field.attribute.key)) {
      holds(added, field) == holds(after, field)
    } else {
      holds(removed, field) == (holds(before, field) and not holds(after, field))
        and holds(added, field) == (holds(after, field) and not holds(before, field))
    }
  }
}

spec fn mentions(fields: [Field], attribute_key: Str) -> Bool {
  any field in fields { field.attribute.key == attribute_key }
}
