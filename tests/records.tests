// Picks a change file apart, with none of the library's code.

import codec
import ./plain_names { Place }

// A label and its decoded value.
pub type Line = (Text, List<u8>)

// `text` is the whole record, unfolded. `body` has the lines that follow its `changetype`.
pub data Record { text: Text, name: Text, change_type: Text, body: List<Line> }

pub fn Record.place(self) -> Place { parse_name(@name) }

// Fails the test unless the file is printable ASCII, is folded and begins with its version.
pub fn records_of(file: [u8]) -> List<Record> {
  text = file.utf8() else panic("a change file has to be text")
  expect text.bytes.all(byte => byte is '\n' | ' '..='~') and text.ends_with("\n")
  expect text.lines().all(line => line.size <= 76)
  parts = text.replace("\n ", "").split_text("\n\n")
  expect parts[0].trim_end() == "version: 1"
  parts[1..].map(part => parse_record(part))
}

// Takes words such as "add modrdn".
pub fn of_type(records: [Record], change_types: Str) -> List<Record> {
  records.filter(record => change_types.words().has(record.change_type))
}

pub fn places_of(records: [Record]) -> List<Place> { records.map(record => record.place()) }

// Returns the type and the name of each record, such as `add cn=Desk` for `cn=Desk,dc=x`.
pub fn headings(file: [u8]) -> List<Text> {
  records_of(file).map(record => "{record.change_type} {record.name.trim_suffix(",dc=x")}")
}

pub fn parse_name(name: [u8]) -> Place {
  plain_names.parse(name.utf8_lossy()) else panic("bad name: {name.utf8_lossy()}")
}

fn parse_record(text: Str) -> Record {
  lines = text.lines().map(parse_line)
  expect lines[0].0 == "dn" and lines[1].0 == "changetype"
  Record {
    text: text.trim_end(),
    name: lines[0].1.utf8_lossy(),
    change_type: lines[1].1.utf8_lossy(),
    body: lines[2..],
  }
}

fn parse_line(line: Str) -> Line {
  (label, after_colon) = line.cut(':')
  rest = after_colon else ""
  if rest.strip_prefix(": ") is some(digits) {
    return (label, codec.from_base64(digits) else panic("bad base64"))
  }

  plain = rest.trim()
  expect not plain.starts_with(":") and not plain.starts_with("<")
  (label, copy plain.bytes)
}
