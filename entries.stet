// A directory's entries, as they're held in memory.

import ./attributes { Attribute, Dialect }
import ./names { Name }

// One value of one attribute. All the fields that spell an attribute the same way share it.
pub data Field { attribute: Frozen<Attribute>, value: List<u8> }

// Returns the name of the entry that it refers to. A value that isn't a name refers to none.
pub fn Field.reference(self) -> Name? {
  if @attribute.role == :reference { Name.parse(try @value.utf8()) } else { none }
}

pub fn Field.is_garbled(self) -> Bool {
  @attribute.role is :password | :text and @value.utf8() is none
}

pub fn Field.is_reserved(self, dialect: Dialect) -> Bool { dialect.reserves(@attribute.role) }

// The fields are in the file's order, and may repeat. Neither means anything to a directory.
pub data Entry {
  name: Name,
  line: Int,
  fields: List<Field>,
  // `entryUUID` and `objectGUID` are kept apart, since the directory owns them.
  id_fields: List<Field> = [],
  // So are the reserved attributes, once the whole export has been read and its dialect is known.
  reserved_fields: List<Field> = [],
  dialect: Dialect = :standard,
}

pub fn Entry.add(edit self, take field: Field) {
  if field.attribute.role is :uuid | :guid { @id_fields.push(field) } else { @fields.push(field) }
}

pub fn Entry.is_empty(self) -> Bool { @fields.is_empty() and @id_fields.is_empty() }

pub fn Entry.set_dialect(edit self, dialect: Dialect) {
  claim @is_in_dialect(old self, dialect)

  @dialect = dialect
  if not @fields.any(field => field.is_reserved(dialect)) { return }
  for field in take @fields.take() {
    if field.is_reserved(dialect) { @reserved_fields.push(field) } else { @fields.push(field) }
  }
}

// Whether this is the entry that was read, with all of its values but the reserved ones.
pub spec fn Entry.is_in_dialect(self, source: Entry, dialect: Dialect) -> Bool {
  @name == source.name
    and @line == source.line
    and @id_fields == source.id_fields
    and @fields == source.fields.filter(field => not field.is_reserved(dialect))
    and @dialect == dialect
}

pub fn Entry.has_values_to_add(self) -> Bool {
  @fields.any(field => @dialect.allows_in_addition(field.attribute.role))
}

// Returns its `entryUUID`, or else its `objectGUID`.
pub fn Entry.id(self) -> [u8]? { (try @id_field()).value[..] }

pub spec fn share_id(a: Entry, b: Entry) -> Bool { a.id() is not none and a.id() == b.id() }

pub fn Entry.has_guid(self) -> Bool { @id_fields.any(field => field.attribute.role == :guid) }

pub fn Entry.has_two_ids(self) -> Bool {
  id = @id_field() else return false
  @id_fields.any(field => field.attribute.role == id.attribute.role and field.value != id.value)
}

fn Entry.id_field(self) -> read Field? {
  @id_fields.first_where(field => field.attribute.role == :uuid) else @id_fields.first()
}

// Returns the fields that hold the values in its name's first component, byte for byte.
pub fn Entry.naming_fields(self) -> List<Field> {
  pairs = @name.naming_pairs()
  wanted = Set.of(pairs.map(pair => (pair.kind[..], pair.value[..])))
  @fields.filter(field => wanted.has((field.attribute.key[..], field.value[..])))
    + @reserved_fields.filter(field => wanted.has((field.attribute.key[..], field.value[..])))
    + @id_fields.filter(field => wanted.has((field.attribute.key[..], field.value[..])))
}

pub fn Entry.has_naming_values(self) -> Bool {
  fields = @naming_fields()
  held = Set.of(fields.map(field => (field.attribute.key[..], field.value[..])))
  @name.naming_pairs().all(pair => held.has((pair.kind[..], pair.value[..])))
}

pub fn Entry.has_password(self) -> Bool { @fields.any(field => field.attribute.role == :password) }

pub fn Entry.member_of(self) -> List<[u8]> {
  @reserved_fields.filter_map(field => {
    if field.attribute.role == :member_of { field.value[..] } else { none }
  })
}

// Returns the keys of the entries that it refers to.
pub fn Entry.named_keys(self) -> List<List<u8>> {
  @fields.filter_map(field => (try field.reference()).key)
}

// Returns both keys of each attribute that's here with the option `binary` and also without it.
pub fn mixed_binary_keys(fields: [Field]) -> Set<Text> {
  var mixed = Set<Text>()
  if fields.all(field => field.attribute.key_without_binary is none) { return mixed }

  keys = Set.of(fields.map(field => field.attribute.key[..]))
  for field in fields {
    if field.attribute.key_without_binary is some(plain) and keys.has(plain) {
      mixed.add(plain)
      mixed.add(field.attribute.key)
    }
  }

  mixed
}

// Whether one of the fields has the same attribute and value as this one.
pub spec fn holds(fields: [Field], field: Field) -> Bool {
  any other in fields {
    other.attribute.key == field.attribute.key and other.value == field.value
  }
}

pub spec fn same_values(a: [Field], b: [Field]) -> Bool {
  (every field in a { holds(b, field) }) and (every field in b { holds(a, field) })
}
