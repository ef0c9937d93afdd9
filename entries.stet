// A directory's entries, as they're held in memory.

import ./lines { is_label }
import ./names { Name }

// An attribute with its options, such as `cn` or `cn;lang-fr`.
pub type Attribute {
  // As its file spelled it.
  pub readonly text: Text,
  // The same for every spelling: in lower case, with the options sorted.
  pub readonly key: Text,
  // If it has the option `binary`, the key that it would have without that.
  key_without_binary: Text?,
  role: Role,
}
  claim is_label(@text)

// Active Directory reserves more attributes for itself than other directories do.
pub type Dialect = standard | active_directory

// A directory may check that each value of a reference names an entry that it has. Only the
// directory may write an attribute that's reserved.
type Role =
  | password
  | text
  | reference
  | uuid
  | guid
  | member_of
  | reserved
  | reserved_by_active_directory
  | other

fn role_of(name: Str) -> Role {
  match name {
    "userpassword" => :password
    "cn" | "sn" | "givenname" | "displayname" => :text
    "member" | "uniquemember" | "manager" | "owner" | "managedby" => :reference
    "entryuuid" => :uuid
    "objectguid" => :guid
    "memberof" => :member_of
    _ if reserved_everywhere.has(name) => :reserved
    _ if reserved_by_active_directory.has(name) => :reserved_by_active_directory
    else => :other
  }
}

const reserved_everywhere: List<Text> = [
  "createtimestamp", "creatorsname", "entrycsn", "entrydn", "hassubordinates", "modifiersname",
  "modifytimestamp", "numsubordinates", "pwdchangedtime", "structuralobjectclass",
  "subschemasubentry",
]

const reserved_by_active_directory: List<Text> = [
  "badpasswordtime", "badpwdcount", "directreports", "distinguishedname", "dscorepropagationdata",
  "instancetype", "lastlogoff", "lastlogon", "lastlogontimestamp", "logoncount", "managedobjects",
  "name", "objectsid", "samaccounttype", "usnchanged", "usncreated", "whenchanged", "whencreated",
]

// Active Directory lets these be edited, but sets them itself when an entry is added.
const only_edited: List<Text> = ["lockouttime", "primarygroupid", "pwdlastset"]

pub fn Dialect.allows_in_addition(self, attribute_key: Str) -> Bool {
  self == :standard or not only_edited.has(attribute_key.cut(';').0)
}

const word_bytes = ascii_set_where(c => c.is_letter() or c.is_digit() or c is '-' | '.' | '_')

// Returns none if it's malformed. That includes `member;range=0-1499`, by which Active Directory
// says that it has left out some of the values.
pub fn Attribute.parse(label: [u8]) -> Attribute? {
  text = try label.utf8()
  lower = text.lower_ascii()
  var words = lower.split(';').list()
  if not words.all(word => is_word(word)) { return none }
  proof words_cover_the_text(lower)
  prove every i in 0..text.size { ' ' <= text[i] <= '~' and text[i] != ':' }

  words[1..].sort()
  others = words[..1] + words[1..].filter(option => option != "binary")
  Attribute {
    text,
    key: words.join(";"),
    key_without_binary: if others.size < words.size { others.join(";") } else { none },
    role: role_of(lower.cut(';').0),
  }
}

// The standard schemas (RFC 4519, 2798, 2307 and 1274) give these attributes no equality rule.
const without_equality: List<Text> = [
  "audio", "bootparameter", "dsaquality", "enhancedsearchguide", "facsimiletelephonenumber",
  "jpegphoto", "nisnetgrouptriple", "othermailbox", "personalsignature", "photo",
  "preferreddeliverymethod", "searchguide", "singlelevelquality", "subtreemaximumquality",
  "subtreeminimumquality", "teletexterminalidentifier", "telexnumber", "userpkcs12",
  "usersmimecertificate",
]

// A directory can't look for one value of an attribute that it can't compare, so it refuses to add
// or delete one. All the values have to be replaced together.
pub fn is_replaced_whole(attribute_key: Str) -> Bool {
  without_equality.has(attribute_key.cut(';').0)
}

fn is_word(word: [u8]) -> Bool {
  first = word.first() else return false
  (first.is_letter() or first.is_digit()) and word.skip(0, word_bytes) == word.size
}

proof fn words_cover_the_text(text: [u8]) {
  require every word in text.parts(';') { word.skip(0, word_bytes) == word.size }
  decreases text.size

  claim every byte in text { byte == ';' or word_bytes.has(byte) }

  if text.cut(';').1 is some(rest) { words_cover_the_text(rest) }
}

// One value of one attribute. All the fields that spell an attribute the same way share it.
pub data Field { attribute: Frozen<Attribute>, value: List<u8> }

// Returns the name of the entry that it refers to. A value that isn't a name refers to none.
pub fn Field.reference(self) -> Name? {
  if @attribute.role == :reference { Name.parse(try @value.utf8()) } else { none }
}

pub fn Field.is_garbled(self) -> Bool {
  @attribute.role is :password | :text and @value.utf8() is none
}

pub fn Field.is_reserved(self, dialect: Dialect) -> Bool {
  @attribute.role is :member_of | :reserved
    or (@attribute.role == :reserved_by_active_directory and dialect == :active_directory)
}

// The fields are in the file's order, and may repeat. Neither means anything to a directory.
pub data Entry {
  name: Name,
  line: Int,
  fields: List<Field>,
  // `entryUUID` and `objectGUID` are kept apart, since the directory owns them.
  id_fields: List<Field> = [],
  // So are the reserved attributes, once the whole export has been read and its dialect is known.
  reserved_fields: List<Field> = [],
  dialect: Dialect = :standard,
}

pub fn Entry.add(edit self, take field: Field) {
  if field.attribute.role is :uuid | :guid { @id_fields.push(field) } else { @fields.push(field) }
}

pub fn Entry.is_empty(self) -> Bool { @fields.is_empty() and @id_fields.is_empty() }

pub fn Entry.set_dialect(edit self, dialect: Dialect) {
  claim @is_in_dialect(old self, dialect)

  @dialect = dialect
  if not @fields.any(field => field.is_reserved(dialect)) { return }
  for field in take @fields.take() {
    if field.is_reserved(dialect) { @reserved_fields.push(field) } else { @fields.push(field) }
  }
}

// Whether this is the entry that was read, with all of its values but the reserved ones.
pub spec fn Entry.is_in_dialect(self, source: Entry, dialect: Dialect) -> Bool {
  @name == source.name
    and @line == source.line
    and @id_fields == source.id_fields
    and @fields == source.fields.filter(field => not field.is_reserved(dialect))
    and @dialect == dialect
}

pub fn Entry.has_values_to_add(self) -> Bool {
  @fields.any(field => @dialect.allows_in_addition(field.attribute.key))
}

// Returns its `entryUUID`, or else its `objectGUID`.
pub fn Entry.id(self) -> [u8]? { (try @id_field()).value[..] }

pub spec fn share_id(a: Entry, b: Entry) -> Bool { a.id() is not none and a.id() == b.id() }

pub fn Entry.has_guid(self) -> Bool { @id_fields.any(field => field.attribute.role == :guid) }

pub fn Entry.has_two_ids(self) -> Bool {
  id = @id_field() else return false
  @id_fields.any(field => field.attribute.role == id.attribute.role and field.value != id.value)
}

fn Entry.id_field(self) -> read Field? {
  @id_fields.first_where(field => field.attribute.role == :uuid) else @id_fields.first()
}

// Returns the fields that hold the values in its name's first component, byte for byte.
pub fn Entry.naming_fields(self) -> List<Field> {
  pairs = @name.naming_pairs()
  wanted = Set.of(pairs.map(pair => (pair.kind[..], pair.value[..])))
  @fields.filter(field => wanted.has((field.attribute.key[..], field.value[..])))
    + @reserved_fields.filter(field => wanted.has((field.attribute.key[..], field.value[..])))
    + @id_fields.filter(field => wanted.has((field.attribute.key[..], field.value[..])))
}

pub fn Entry.has_naming_values(self) -> Bool {
  fields = @naming_fields()
  held = Set.of(fields.map(field => (field.attribute.key[..], field.value[..])))
  @name.naming_pairs().all(pair => held.has((pair.kind[..], pair.value[..])))
}

pub fn Entry.has_password(self) -> Bool { @fields.any(field => field.attribute.role == :password) }

pub fn Entry.member_of(self) -> List<[u8]> {
  @reserved_fields.filter_map(field => {
    if field.attribute.role == :member_of { field.value[..] } else { none }
  })
}

// Returns the keys of the entries that it refers to.
pub fn Entry.named_keys(self) -> List<List<u8>> {
  @fields.filter_map(field => (try field.reference()).key)
}

// Returns both keys of each attribute that's here with the option `binary` and also without it.
pub fn mixed_binary_keys(fields: [Field]) -> Set<Text> {
  var mixed = Set<Text>()
  if fields.all(field => field.attribute.key_without_binary is none) { return mixed }

  keys = Set.of(fields.map(field => field.attribute.key[..]))
  for field in fields {
    if field.attribute.key_without_binary is some(plain) and keys.has(plain) {
      mixed.add(plain)
      mixed.add(field.attribute.key)
    }
  }

  mixed
}

// Whether one of the fields has the same attribute and value as this one.
pub spec fn holds(fields: [Field], field: Field) -> Bool {
  any other in fields {
    other.attribute.key == field.attribute.key and other.value == field.value
  }
}

pub spec fn same_values(a: [Field], b: [Field]) -> Bool {
  (every field in a { holds(b, field) }) and (every field in b { holds(a, field) })
}
