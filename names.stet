// Distinguished names (RFC 4514), such as `cn=Lee\, Ann,ou=People,dc=example`.

import codec
import unicode

pub type Name {
  // The name as its file spelled it.
  pub readonly text: Text,
  // The same for every spelling of one name. It lists the components from the root down, with a
  // comma after each, so a name's key begins with the key of each of its ancestors.
  pub readonly key: List<u8>,
}
  claim @key.is_empty() or @key.last() == ','

// Returns none if the text isn't a name. The empty text names the root.
pub fn Name.parse(text: Str) -> Name? {
  // A C caller would cut such a name short, and so change some other entry.
  if text.has(0) { return none }

  var scanner = Scanner { rest: text.bytes.trim_start_chars(" ") }
  var components = List<Text>()
  if not scanner.rest.is_empty() {
    components.push(try scanner.component())
    while scanner.accept(',') {
      decreases scanner.rest.size

      components.push(try scanner.component())
    }

    if not scanner.rest.is_empty() { return none }
  }

  var key = List<u8>()
  key.reserve(text.size + 1)
  for component in reverse components {
    key.extend(component)
    key.push(',')
  }

  Name { text, key }
}

// Says whether this names the other's parent, or any ancestor further up.
pub fn Name.is_above(self, other: Name) -> Bool {
  @key.size < other.key.size and other.key.starts_with(@key)
}

// Returns the key without its last component. The root has none, so it's taken as its own parent.
pub fn Name.parent_key(self) -> [u8] {
  claim @key.starts_with(result) and (result.size < @key.size or @key.is_empty())
  claim every other: Name {
    if other.is_above(self) { result.starts_with(other.key) }
  }

  comma = (@key.strip_suffix(",") else @key).find_last(',') else return []
  @key[..=comma]
}

pub fn Name.parent(self) -> Name {
  claim result.key == @parent_key()

  Name { text: @cut_after(1).1, key: @parent_key() }
}

// Returns the first component, as it's spelled here.
pub fn Name.first_component(self) -> Str { @cut_after(1).0 }

// Returns the pairs of the first component, in the case that they have here.
pub fn Name.naming_pairs(self) -> List<Pair> {
  var scanner = Scanner { rest: @text.bytes }, pairs = List<Pair>()
  while scanner.pair() is some(pair) {
    decreases scanner.rest.size

    pairs.push(pair)
    if not scanner.accept('+') { break }
  }

  pairs
}

// Returns what this name becomes if it, or the ancestor whose key is `top`, gets a new name.
pub fn Name.moved(self, top: [u8], new_top: Name) -> Name {
  require @key.starts_with(top)

  claim result.key == new_top.key + @key[top.size..]

  below = @key[top.size..]
  if below.is_empty() { return new_top }
  kept = @cut_after(below.count(byte => byte == ',')).0
  Name {
    text: if new_top.key.is_empty() { copy kept } else { "{kept},{new_top.text}" },
    key: new_top.key + below,
  }
}

// Returns the spelling of the first few components, and that of the rest.
fn Name.cut_after(self, count: Int) -> (Str, Str) {
  var scanner = Scanner { rest: @text.bytes }
  for _ in 0..count {
    _ = scanner.accept(',')
    _ = scanner.component()
  }

  first = @text.first_bytes(@text.size - scanner.rest.size)
  (without_padding(first), without_padding(@text.last_bytes(scanner.rest.size).trim_prefix(",")))
}

// Drops the spaces at both ends, apart from one that's escaped.
fn without_padding(text: Str) -> Str {
  rest = text.trim_start_chars(" ")
  trimmed = rest.trim_end_chars(" ")
  backslashes = trimmed.size - trimmed.trim_end_chars("\\").size
  if backslashes % 2 == 1 { rest.first_bytes(trimmed.size + 1) } else { trimmed }
}

// Returns a key that's also the same for names that differ in spacing. A run of spaces and tabs in
// a value counts as one space, and as none at either end.
pub fn Name.key_without_spacing(self) -> List<u8> {
  components = @key.split(',').map(component => {
    // The pairs are sorted again, since their spacing may have decided their order.
    component.split('+').map(pair_without_spacing).sorted().join("+")
  })

  components.join(",")
}

fn pair_without_spacing(pair: [u8]) -> List<u8> {
  (kind, after_equals) = pair.cut('=')
  value = after_equals else return copy pair
  words = value.split_where(byte => byte is ' ' | '\t').filter(word => not word.is_empty())
  concat([kind, "=", words.join(" ")])
}

const type_bytes = ascii_set_where(c => c.is_letter() or c.is_digit() or c is '-' | '.' | '_')
const hex_digits = ascii_set("0123456789abcdefABCDEF")

const self_escaping =
  ascii_set_where(c => c is ' '..='~' and not c.is_letter() and not c.is_digit())

// A bare semicolon separates components in old names and is data in careless ones. It ends a value
// here, and nothing accepts it after that, so the name is refused.
const bare_value_ends = ascii_set(",+;\\")
const quoted_value_ends = ascii_set("\"\\")

// A key percent-encodes every other byte of a value, so that none can be taken for a separator.
const kept_in_key = ascii_set_where(c => c is not ',' | '+' | '%')

// The kind is in lower case. A value is opaque if it was written in hex, and isn't a string.
pub data Pair { kind: Text, value: List<u8>, is_opaque: Bool = false }

// Returns its part of a key.
inline fn Pair.into_key(take self) -> Text {
  var key = take @kind
  if @is_opaque { key.add("#{codec.hex(@value)}") } else { add_value(edit key, @value) }
  key
}

type Scanner { rest: [u8] }

fn Scanner.accept(edit self, byte: u8) -> Bool {
  if @rest.first() != byte { return false }
  @rest = @rest[1..]
  true
}

fn Scanner.skip_spaces(edit self) { @rest = @rest.trim_start_chars(" ") }

// Reads a component such as `cn=Ann+uid=7`, and returns its part of a key.
fn Scanner.component(edit self) -> Text? {
  claim @rest.size <= old @rest.size

  first = (try @pair()).into_key()
  if @rest.first() != '+' { return first }

  var pairs: List<Text> = [first]
  while @accept('+') {
    decreases @rest.size

    pairs.push((try @pair()).into_key())
  }

  pairs.sort()  // Their order has no meaning.
  pairs.join("+")
}

// Reads `type=value` and the spaces around it.
fn Scanner.pair(edit self) -> Pair? {
  claim @rest.size <= old @rest.size

  @skip_spaces()
  kind = @rest.span(type_bytes).as_str().lower_ascii()
  if kind.is_empty() { return none }
  @rest = @rest[kind.size..]
  @skip_spaces()
  if not @accept('=') { return none }
  @skip_spaces()

  pair = if @accept('#') {
    encoded = try @hex_value()
    if ber_string(encoded) is some(value) {
      Pair { kind, value }
    } else {
      Pair { kind, value: encoded, is_opaque: true }
    }
  } else if @accept('"') {
    Pair { kind, value: try @quoted_value() }
  } else {
    Pair { kind, value: try @bare_value() }
  }

  @skip_spaces()
  pair
}

fn add_value(edit key: Text, value: [u8]) {
  key.push('=')
  if value.utf8() is some(text) {
    key.add_percent_encoded(unicode.fold_simple(text), kept_in_key)
  } else {
    key.add_percent_encoded(value, kept_in_key)
  }
}

// Spaces at the end of a bare value only count if they're escaped.
fn Scanner.bare_value(edit self) -> List<u8>? {
  var value = List<u8>()
  loop {
    run = @rest[..@rest.find_in_or_end(bare_value_ends)]
    @rest = @rest[run.size..]
    if not @accept('\\') {
      value.extend(run.trim_end_chars(" "))
      return value
    }

    value.extend(run)
    value.push(try @escaped_byte())
  }
}

// Reads what follows an opening quote. Older tools write values this way (RFC 1779).
fn Scanner.quoted_value(edit self) -> List<u8>? {
  var value = List<u8>()
  loop {
    end = try @rest.find_in(quoted_value_ends)
    value.extend(@rest[..end])
    @rest = @rest[end..]
    if not @accept('\\') { break }
    value.push(try @escaped_byte())
  }

  if @accept('"') { value } else { none }
}

// Reads what follows a backslash, which is a punctuation mark, a space or two hex digits.
fn Scanner.escaped_byte(edit self) -> u8? {
  first = try @rest.first()
  if self_escaping.has(first) {
    @rest = @rest[1..]
    return first
  }

  second = try @rest.get(1)
  @rest = @rest[2..]
  u8(try first.to_digit(16)) * 16 + u8(try second.to_digit(16))
}

fn Scanner.hex_value(edit self) -> List<u8>? {
  size = @rest.skip(0, hex_digits)
  if size == 0 { return none }
  encoded = codec.from_hex(@rest[..size])
  @rest = @rest[size..]
  encoded
}

// A value after `#` is encoded in BER. Returns its contents if it's an OCTET STRING, a UTF8String,
// a NumericString, a PrintableString or an IA5String, since those can be written as text too.
fn ber_string(encoded: [u8]) -> [u8]? {
  if encoded.size < 2 or encoded[0] is not 0x04 | 0x0c | 0x12 | 0x13 | 0x16 { return none }
  if encoded[1] < 0x80 {
    return if encoded[1] == encoded.size - 2 { encoded[2..] } else { none }
  }

  // In the long form, the second byte says how many bytes the size takes.
  start = 2 + Int(encoded[1]) - 0x80
  size = codec.hex(try encoded.slice(2, start)).bytes.parse_digits(16)
  if size == encoded.size - start { encoded[start..] } else { none }
}
