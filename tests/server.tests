// A slow, strict stand-in for a directory server, written from RFC 2849 and RFC 4511. It uses none
// of the library's code, and fails the test at any record that a real server would refuse.

import codec
import ./plain_names { Place }

pub table Kind | spelling: Str             | other_spelling: Str       | has_equality: Bool {
  class        | "objectClass"             | "objectclass"             | true
  note         | "description"             | "DESCRIPTION"             | true
  french_note  | "description;lang-fr;x-a" | "description;X-A;lang-FR" | true
  photo        | "jpegPhoto"               | "jpegphoto"               | false
  old_photo    | "jpegPhoto;x-old"         | "JPEGPHOTO;X-Old"         | false
}

pub type Values = Set<(Kind, List<u8>)>
pub type Contents = Map<Place, Values>

type Line = (Text, List<u8>)

// Only an entry at the top of the tree can do without a parent.
pub fn lacks_parent(contents: Contents, place: Place) -> Bool {
  place.size > 1 and not contents.has(place[..place.size - 1])
}

// Returns the names of the entries that it changed.
pub fn apply(edit contents: Contents, file: [u8]) -> List<Place> {
  records_of(file).map(record => apply_record(edit contents, record))
}

pub fn records_of(file: [u8]) -> List<Text> {
  text = file.utf8() else panic("a change file has to be text")
  expect text.bytes.all(byte => byte is '\n' | ' '..='~') and text.ends_with("\n")
  expect text.lines().all(line => line.size <= 76)
  records = text.replace("\n ", "").split_text("\n\n")
  expect records[0].trim_end() == "version: 1"
  records[1..].map(record => copy record)
}

pub fn apply_record(edit contents: Contents, record: Str) -> Place {
  lines = record.lines().map(parse_line)
  expect lines[0].0 == "dn" and lines[1].0 == "changetype"
  place = place_of(record)
  match lines[1].1.utf8_lossy() {
    "add" => add(edit contents, place, lines[2..])
    "modify" => modify(edit contents[place], lines[2..])
    "delete" => delete(edit contents, place, lines[2..])
    else => panic("unknown change type")
  }

  place
}

pub fn place_of(record: Str) -> Place {
  name = parse_line(record.cut('\n').0).1
  plain_names.parse(name.utf8_lossy()) else panic("bad name in {record}")
}

fn parse_line(line: Str) -> Line {
  (label, after_colon) = line.cut(':')
  rest = after_colon else ""
  if rest.strip_prefix(": ") is some(digits) {
    return (label, codec.from_base64(digits) else panic("bad base64"))
  }

  plain = rest.trim()
  expect not plain.starts_with(":") and not plain.starts_with("<")
  (label, copy plain.bytes)
}

// The option `binary` says how values are sent, and not which attribute they're of (RFC 4522).
fn kind_named(label: Str) -> Kind {
  plain = label.split(';').filter(word => word.lower_ascii() != "binary").join(";")
  Kind.all.first_where(kind => plain == kind.spelling or plain == kind.other_spelling)
    else panic("unknown attribute: {label}")
}

fn add(edit contents: Contents, place: Place, lines: [Line]) {
  expect not contents.has(place) and not lines.is_empty()
  expect not lacks_parent(contents, place)

  var values = Values()
  for (label, value) in lines { expect values.add((kind_named(label), value)) }
  contents[place] = values
}

fn delete(edit contents: Contents, place: Place, lines: [Line]) {
  expect lines.is_empty() and contents.swap_remove(place) is not none
  expect not contents.any((other, _) => other.starts_with(place))
}

fn modify(edit values: Values, lines: [Line]) {
  expect lines.last()?.0 == "-"
  for operation in lines[..lines.size - 1].split_where(line => line.0 == "-") {
    verb = operation[0].0
    kind = kind_named(operation[0].1.utf8_lossy())
    expect verb == "replace" or (kind.has_equality and operation.size > 1)
    if verb == "replace" { values.retain(held => held.0 != kind) }

    for (label, value) in operation[1..] {
      expect kind_named(label) == kind
      match verb {
        "add" | "replace" => expect values.add((kind, value))
        "delete" => expect values.swap_remove((kind, value))
        else => panic("unknown operation")
      }
    }
  }
}
