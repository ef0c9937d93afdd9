// The difference between two versions of one entry.

import ./entries { Field, is_replaced_whole }

// Values to remove and then values to add. If an attribute is replaced whole and has changed, all
// of its old values are removed, and all of its new ones are added.
pub data Modification { removed: List<Field>, added: List<Field> }

// Values are compared byte for byte, in any order. Returns none if they're the same.
pub fn Modification.between(before: [Field], after: [Field]) -> Modification? {
  if before == after { return none }  // Most entries aren't edited.

  lost = missing_from(after, before)
  gained = missing_from(before, after)
  if lost.is_empty() and gained.is_empty() { return none }

  var replaced = Set<Text>()
  add_replaced_keys(edit replaced, lost)
  add_replaced_keys(edit replaced, gained)
  Modification { removed: widened(lost, replaced, before), added: widened(gained, replaced, after) }
}

pub fn Modification.reversed(take self) -> Modification {
  Modification { removed: take @added, added: take @removed }
}

// Returns the fields of `wanted` whose values `present` lacks.
fn missing_from(present: [Field], wanted: [Field]) -> List<Field> {
  held = Set.of(present.map(field => (field.attribute.key[..], field.value[..])))
  wanted.filter(field => not held.has((field.attribute.key[..], field.value[..])))
}

fn add_replaced_keys(edit keys: Set<Text>, fields: [Field]) {
  for field in fields {
    if is_replaced_whole(field.attribute.key) { keys.add(field.attribute.key) }
  }
}

// Widens the changed fields to all of the entry's fields for each attribute that's replaced.
fn widened(changed: [Field], replaced: Set<Text>, all: [Field]) -> List<Field> {
  changed.filter(field => not replaced.has(field.attribute.key))
    + all.filter(field => replaced.has(field.attribute.key))
}
