// Attributes, and what the library knows about each kind.

import ./lines { is_label }

// An attribute with its options, such as `cn` or `cn;lang-fr`.
pub type Attribute {
  // As its file spelled it.
  pub readonly text: Text,
  // The same for every spelling: in lower case, with the options sorted.
  pub readonly key: Text,
  // If it has the option `binary`, the key that it would have without that.
  pub readonly key_without_binary: Text?,
  pub readonly role: Role,
}
  claim is_label(@text)
  claim @role == role_of(@key)

pub type Role =
  | password
  // A person's name, which has to be UTF-8.
  | text
  // A directory may check that each value names an entry that it has.
  | reference
  // A directory can't look for one value of an attribute that it can't compare, so it refuses to
  // add or delete one. The standard schemas (RFC 4519, 2798, 2307 and 1274) give these no equality
  // rule.
  | replaced_whole
  // Only the directory may write these four.
  | uuid
  | guid
  | member_of
  | reserved
  // These two are ordinary outside Active Directory. It lets the second be edited, but sets it
  // itself when an entry is added.
  | reserved_by_active_directory
  | only_edited
  | other

// An attribute's options have no bearing on its role.
pub fn role_of(key: Str) -> Role {
  match key.cut(';').0 {
    "userpassword" => :password
    "cn" | "sn" | "givenname" | "displayname" => :text
    "member" | "uniquemember" | "manager" | "owner" | "managedby" => :reference
    "entryuuid" => :uuid
    "objectguid" => :guid
    "memberof" => :member_of
    "lockouttime" | "primarygroupid" | "pwdlastset" => :only_edited
    name if replaced_whole.has(name) => :replaced_whole
    name if reserved.has(name) => :reserved
    name if reserved_by_active_directory.has(name) => :reserved_by_active_directory
    else => :other
  }
}

const replaced_whole: List<Text> = [
  "audio", "bootparameter", "dsaquality", "enhancedsearchguide", "facsimiletelephonenumber",
  "jpegphoto", "nisnetgrouptriple", "othermailbox", "personalsignature", "photo",
  "preferreddeliverymethod", "searchguide", "singlelevelquality", "subtreemaximumquality",
  "subtreeminimumquality", "teletexterminalidentifier", "telexnumber", "userpkcs12",
  "usersmimecertificate",
]

const reserved: List<Text> = [
  "createtimestamp", "creatorsname", "entrycsn", "entrydn", "hassubordinates", "modifiersname",
  "modifytimestamp", "numsubordinates", "pwdchangedtime", "structuralobjectclass",
  "subschemasubentry",
]

const reserved_by_active_directory: List<Text> = [
  "badpasswordtime", "badpwdcount", "directreports", "distinguishedname", "dscorepropagationdata",
  "instancetype", "lastlogoff", "lastlogon", "lastlogontimestamp", "logoncount", "managedobjects",
  "name", "objectsid", "samaccounttype", "usnchanged", "usncreated", "whenchanged", "whencreated",
]

pub spec fn is_replaced_whole(key: Str) -> Bool { role_of(key) == :replaced_whole }

// Active Directory reserves more attributes for itself than other directories do.
pub type Dialect = standard | active_directory

pub fn Dialect.reserves(self, role: Role) -> Bool {
  role is :uuid | :guid | :member_of | :reserved
    or (role == :reserved_by_active_directory and self == :active_directory)
}

pub fn Dialect.allows_in_addition(self, role: Role) -> Bool {
  role != :only_edited or self != :active_directory
}

const word_bytes = ascii_set_where(c => c.is_letter() or c.is_digit() or c is '-' | '.' | '_')

// Returns none if it's malformed. That includes `member;range=0-1499`, by which Active Directory
// says that it has left out some of the values.
pub fn Attribute.parse(label: [u8]) -> Attribute? {
  text = try label.utf8()
  lower = text.lower_ascii()
  var words = lower.split(';').list()
  if not words.all(word => is_word(word)) { return none }
  proof words_cover_the_text(lower)
  prove every i in 0..text.size { ' ' <= text[i] <= '~' and text[i] != ':' }

  words[1..].sort()
  others = words[..1] + words[1..].filter(option => option != "binary")
  key = words.join(";")
  Attribute {
    text,
    role: role_of(key),
    key,
    key_without_binary: if others.size < words.size { others.join(";") } else { none },
  }
}

fn is_word(word: [u8]) -> Bool {
  first = word.first() else return false
  (first.is_letter() or first.is_digit()) and word.skip(0, word_bytes) == word.size
}

proof fn words_cover_the_text(text: [u8]) {
  require every word in text.parts(';') { word.skip(0, word_bytes) == word.size }
  decreases text.size

  claim every byte in text { byte == ';' or word_bytes.has(byte) }

  if text.cut(';').1 is some(rest) { words_cover_the_text(rest) }
}
