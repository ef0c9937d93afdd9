// A directory's entries, as they're held in memory.

import ./attributes { Attribute, Dialect }
import ./names { Name }

// One value of one attribute. All the fields that spell an attribute the same way share it.
pub data Field { attribute: Frozen<Attribute>, value: List<u8> }

// Returns the name of the entry that it refers to. A value that isn't a name refers to none.
pub fn Field.reference(self) -> Name? {
  if @attribute.role == :reference { Name.parse(try @value.utf8()) } else { none }
}

pub fn Field.is_garbled(self) -> Bool {
  @attribute.role is :password | :text and @value.utf8() is none
}

pub fn Field.is_reserved(self, dialect: Dialect) -> Bool { dialect.reserves(@attribute.role) }

pub fn Field.is_id(self) -> Bool { @attribute.role is :uuid | :guid }

// An entry as its file has it. Which of its values are reserved isn't known until the whole export
// has been read.
pub data RawEntry { name: Name, line: Int, fields: List<Field> = [] }

// The fields are in the file's order, and may repeat. Neither means anything to a directory.
pub data Entry {
  name: Name,
  line: Int,
  // The values that are compared and written.
  fields: List<Field>,
  // Those that only the directory may write, including the entry's ID.
  reserved_fields: List<Field> = [],
}

pub fn Entry.of(take raw: RawEntry, dialect: Dialect) -> Entry {
  claim result.name == old raw.name and result.line == old raw.line
  claim result.fields == (old raw.fields).filter(field => not field.is_reserved(dialect))
  claim result.reserved_fields == (old raw.fields).filter(field => field.is_reserved(dialect))

  // The values are moved out, since copying them would slow down an export from Active Directory.
  var reserved_fields = List<Field>()
  for edit field in raw.fields {
    if field.is_reserved(dialect) {
      reserved_fields.push(Field { attribute: field.attribute, value: field.value.take() })
    }
  }

  if not reserved_fields.is_empty() { raw.fields.retain(field => not field.is_reserved(dialect)) }
  Entry { name: take raw.name, line: raw.line, fields: take raw.fields, reserved_fields }
}

pub fn Entry.has_values_to_add(self, dialect: Dialect) -> Bool {
  @fields.any(field => dialect.allows_in_addition(field.attribute.role))
}

// Returns its `entryUUID`, or else its `objectGUID`.
pub fn Entry.id(self) -> [u8]? { (try @id_field()).value[..] }

pub spec fn share_id(a: Entry, b: Entry) -> Bool { a.id() is not none and a.id() == b.id() }

pub fn Entry.has_two_ids(self) -> Bool {
  id = @id_field() else return false
  @reserved_fields.any(
    field => field.attribute.role == id.attribute.role and field.value != id.value
  )
}

fn Entry.id_field(self) -> read Field? {
  @reserved_fields.first_where(field => field.attribute.role == :uuid)
    else @reserved_fields.first_where(field => field.attribute.role == :guid)
}

// Returns the fields that hold the values in its name's first component, byte for byte.
pub fn Entry.naming_fields(self) -> List<Field> {
  pairs = @name.naming_pairs()
  wanted = Set.of(pairs.map(pair => (pair.kind[..], pair.value[..])))
  fields_among(@fields, wanted) + fields_among(@reserved_fields, wanted)
}

fn fields_among(fields: [Field], wanted: Set<(Str, [u8])>) -> List<Field> {
  fields.filter(field => wanted.has((field.attribute.key[..], field.value[..])))
}

pub fn Entry.has_naming_values(self) -> Bool {
  fields = @naming_fields()
  held = Set.of(fields.map(field => (field.attribute.key[..], field.value[..])))
  @name.naming_pairs().all(pair => held.has((pair.kind[..], pair.value[..])))
}

pub fn Entry.has_password(self) -> Bool { @fields.any(field => field.attribute.role == :password) }

pub fn Entry.member_of(self) -> List<[u8]> {
  @reserved_fields.filter_map(field => {
    if field.attribute.role == :member_of { field.value[..] } else { none }
  })
}

// Returns the keys of the entries that it refers to.
pub fn Entry.named_keys(self) -> List<List<u8>> {
  @fields.filter_map(field => (try field.reference()).key)
}

// Returns both keys of each attribute that's here with the option `binary` and also without it.
pub fn mixed_binary_keys(fields: [Field]) -> Set<Text> {
  var mixed = Set<Text>()
  if fields.all(field => field.attribute.key_without_binary is none) { return mixed }

  keys = Set.of(fields.map(field => field.attribute.key[..]))
  for field in fields {
    if field.attribute.key_without_binary is some(plain) and keys.has(plain) {
      mixed.add(plain)
      mixed.add(field.attribute.key)
    }
  }

  mixed
}

// Whether one of the fields has the same attribute and value as this one.
pub spec fn holds(fields: [Field], field: Field) -> Bool {
  any other in fields {
    other.attribute.key == field.attribute.key and other.value == field.value
  }
}

pub spec fn same_values(a: [Field], b: [Field]) -> Bool {
  (every field in a { holds(b, field) }) and (every field in b { holds(a, field) })
}
