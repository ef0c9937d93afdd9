fn name(text: Str) -> Name { Name.parse(text) else panic("not a name: {text}") }

fn key_of(text: Str) -> List<u8> { name(text).key }

test "a key lists the components from the root down" {
  expect key_of(`CN=Lee\, Ann,OU=People,DC=example`) == "dc=example,ou=people,cn=lee%2C ann,".bytes
  expect key_of("").is_empty()
}

test "a parent's key leaves out just the first component" {
  expect Name.parse(`cn=a\,b+uid=7,ou=c,dc=x`)?.parent_key() == key_of("ou=c,dc=x")
  expect Name.parse(each(`dc=x\,y`, ""))?.parent_key() == key_of("")
}

test "spellings of one name have one key" {
  (a, b) = each(
    (`cn=Lee\, Ann,dc=x`, `cn=Lee\2C Ann,dc=x`),
    (`cn=Lee\, Ann,dc=x`, `cn=\4cee\2c\20Ann,dc=x`),
    (`cn=Lee\, Ann,dc=x`, `cn="Lee, Ann",dc=x`),
    (`cn=say \"hi\"`, `cn="say \"hi\""`),
    (`cn=a\\,dc=x`, `cn=a\5c,dc=x`),
    (`cn=a\=b`, `cn=a=b`),
    (`cn=\#1`, `cn=\231`),
    (`cn=\ a\ `, `cn=" a "`),
    (`cn=Zoë`, `cn=Zo\c3\ab`),
    (`cn=Zoë`, `CN=ZO\C3\8B`),
    (`cn=Hi`, `cn=#04024869`),
    (`cn=Hi`, `cn=#0C81024869`),
    (`cn=a,dc=x`, ` cn = a , dc = x `),
    (`cn=a+uid=7,dc=x`, `uid=7 + cn=a,dc=x`),
    (`cn=`, `cn=""`),
    (`2.5.4.3=a`, `2.5.4.3=\61`),
    (`site_code-2=a`, `SITE_CODE-2=a`),
  )

  expect key_of(a) == key_of(b)
}

test "different names have different keys" {
  (a, b) = each(
    (`cn=a\,dc=x`, `cn=a,dc=x`),
    (`dc=x\,cn=a`, `cn=a,dc=x`),
    (`cn=a\+uid=7`, `cn=a+uid=7`),
    (`cn=a+uid=7`, `cn=a,uid=7`),
    (`cn=a\\2c`, `cn=a\2c`),
    (`cn=a%2C`, `cn=a\,`),
    (`cn=a\ `, `cn=a `),
    (`cn=\ a`, `cn= a`),
    (`cn=\#020101`, `cn=#020101`),
    (`cn=#04034869`, `cn=Hi`),
    (`cn=#0481034869`, `cn=Hi`),
    (`cn=#0481014869`, `cn=Hi`),
    (`cn=#020101`, `cn=#020102`),
    ("cn=a\t", "cn=a"),
    ("cn=\ta", "cn=a"),
    (`cn=a`, `commonName=a`),
    (`cn=a`, `2.5.4.3=a`),
    (`cn=\ff`, `cn=\fe`),
    (`cn=a,ou=b`, `ou=b,cn=a`),
  )

  expect key_of(a) != key_of(b)
}

test "a malformed name is refused" {
  text = each(
    "Ann",
    "=a",
    "cn=a,",
    ",cn=a",
    "cn=a,,dc=x",
    "cn=a+",
    "cn=Lee, Ann,dc=x",
    "c n=a",
    "cn=a;dc=x",
    `cn=a\`,
    `cn=a\4`,
    `cn=a\zz`,
    `cn="a`,
    `cn="a"b`,
    "cn=#",
    "cn=#123",
    "cn=#04zz",
    "cn=a\u{0}b",
  )

  expect Name.parse(text) is none
}

test "a value in hex is the same as its text just if its tag is a string's" {
  // OCTET STRING, UTF8String, NumericString, PrintableString and IA5String, as X.680 numbers them.
  string_tags = [4, 12, 18, 19, 22]
  tag = each(0..256)
  expect (key_of("uid=#{tag.hex(2)}023432") == key_of("uid=42")) == string_tags.has(tag)
}

test "a value in hex has its size in one byte only up to 127" {
  size = each(0, 1, 126, 127, 128, 129, 255)
  value = "a".repeat(size)
  sized = "{size.hex(2)}{codec.hex(value)}"
  expect (key_of("cn=#04{sized}") == key_of("cn={value}")) == (size <= 127)
  expect key_of("cn=#0481{sized}") == key_of("cn={value}")
}

type Escaping = where_needed | hex | quotes | ber

fn spell(value: [u8], escaping: Escaping) -> Text {
  escaped = value
    .map(byte => match escaping {
      :where_needed if byte.is_letter() or byte.is_digit() => "{Char(byte)}"
      :where_needed if byte is ' '..='~' => "\\{Char(byte)}"
      :quotes if byte is ' '..='~' and byte is not '"' | '\\' => "{Char(byte)}"
      else => "\\{codec.hex([byte])}"
    })
    .join("")

  match escaping {
    :where_needed | :hex => escaped
    :quotes => "\"{escaped}\""
    :ber => "#0482{value.size.hex(4)}{codec.hex(value)}"
  }
}

fn spell_name(values: [List<u8>], escaping: Escaping) -> Text {
  values.map(value => "cn={spell(value, escaping)}").join(",")
}

test "escaping never changes a key" (values: List<List<u8>>, a: Escaping, b: Escaping) {
  expect key_of(spell_name(values, a)) == key_of(spell_name(values, b))
}

// These are the characters that mean something in a name or a key.
table Mark | text: Str {
  comma    | ","
  plus     | "+"
  percent  | "%"
  slash    | "\\"
  space    | " "
  code     | "2c"
  pair     | "cn="
}

fn values_of(marks: [List<Mark>]) -> List<List<u8>> {
  marks.map(value => value.map(mark => mark.text).join("").into_bytes())
}

test "one key begins with another only if that names an ancestor, or the entry itself" (
  a: List<List<Mark>>,
  b: List<List<Mark>>,
  escaping: Escaping,
) {
  lower = key_of(spell_name(values_of(a), escaping))
  upper = key_of(spell_name(values_of(b), escaping))
  expect lower.starts_with(upper) == a.ends_with(b)
  expect key_of(spell_name(values_of(a + b), escaping)).starts_with(upper)
}

test "spacing doesn't count in a key without it, even where it decides the order of the pairs" {
  (a, b, is_same) = each(
    (`cn=a b,ou=c d`, `cn=" a \09b",ou=c  d\20`, true),
    (`cn=a+cn=b`, `cn=a+cn=\ b`, true),
    (`cn=a b`, `cn=#040461202062`, true),
    (`cn=`, `cn=\ `, true),
    (`cn=a=b`, `cn=a= b`, false),
    (`cn=a\,b`, `cn=a\, b`, false),
    (`cn=a b`, `cn=a\0ab`, false),
    (`cn=#020120`, `cn=#020109`, false),
  )

  expect (Name.parse(a)?.key_without_spacing() == Name.parse(b)?.key_without_spacing()) == is_same
}

test "a first component and a parent keep their spelling, but not the spaces around them" {
  (text, first, parent) = each(
    (`CN=Lee\2c Ann,OU=a, dc=x`, `CN=Lee\2c Ann`, `OU=a, dc=x`),
    (` cn="a,b" + uid=7 , dc=x `, `cn="a,b" + uid=7`, `dc=x`),
    (`cn=a"b,dc=x"`, `cn=a"b`, `dc=x"`),
    (`cn=a\,\  ,dc=x\ `, `cn=a\,\ `, `dc=x\ `),
    (`cn=é\\ ,dc=é`, `cn=é\\`, `dc=é`),
    (`dc=x`, `dc=x`, ""),
  )

  expect name(text).first_component() == first and name(text).parent() == name(parent)
}

test "naming values are unescaped, and keep their case" {
  expect name(`CN=Lee\, Ann + uid=#040137,dc=x`).naming_pairs()
    == [Pair { kind: "cn", value: concat(["Lee, Ann"]) }, Pair { kind: "uid", value: ['7'] }]
}

test "a name that's moved keeps the spelling of what's under the top" {
  (top, new_top, moved) = each(
    (`ou=c,dc=x`, `O=y`, `CN=a\,b,O=y`),
    (`dc=x`, `o=z,o=y`, `CN=a\,b, ou=C,o=z,o=y`),
    (`dc=x`, "", `CN=a\,b, ou=C`),
    ("", "o=y", `CN=a\,b, ou=C,dc=x,o=y`),
    (`cn=a\,b,ou=c,dc=x`, `o=y`, `o=y`),
  )

  expect name(`CN=a\,b, ou=C,dc=x`).moved(key_of(top), name(new_top)) == name(moved)
}
