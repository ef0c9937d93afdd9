// A slow, strict stand-in for a directory server, written from RFC 2849 and RFC 4511. It uses none
// of the library's code, and fails the test at any record that a real server would refuse.

import codec

// The entries that may exist. The names are chosen to be mistaken for one another.
pub table Node | parent_name: Str | spelling: Str               | other_spelling: Str {
  root         | ""               | `dc=x`                      | `DC=\78`
  unit         | "root"           | `ou=a,dc=x`                 | `ou="a", dc=x`
  child        | "unit"           | `cn=b,ou=a,dc=x`            | `cn=#040162,ou=a,dc=x`
  grandchild   | "child"          | `cn=é+uid=1,cn=b,ou=a,dc=x` | `uid=1+cn=\C3\A9,cn=b,ou=a,dc=x`
  false_child  | "root"           | `cn=b\,ou=a,dc=x`           | `cn=b\2cou\3Da,dc=x`
  spaced_unit  | "root"           | `ou=a\ ,dc=x`               | `ou=a\20,dc=x`
  spaced_child | "spaced_unit"    | `cn=b,ou=a\ ,dc=x`          | `cn=b,ou="a ",dc=x`
}

pub fn Node.parent(self) -> Node? { Node.from_name(@parent_name) }

pub table Kind | spelling: Str             | other_spelling: Str       | has_equality: Bool {
  class        | "objectClass"             | "objectclass"             | true
  note         | "description"             | "DESCRIPTION"             | true
  french_note  | "description;lang-fr;x-a" | "description;X-A;lang-FR" | true
  photo        | "jpegPhoto"               | "jpegphoto"               | false
}

pub type Values = Set<(Kind, List<u8>)>
pub type Contents = Map<Node, Values>

type Line = (Text, List<u8>)

// Returns the names of the entries that it changed.
pub fn apply(edit contents: Contents, file: [u8]) -> List<Node> {
  text = file.utf8() else panic("a change file has to be text")
  expect text.bytes.is_ascii() and text.ends_with("\n")
  records = text.replace("\n ", "").split_text("\n\n")
  expect records[0].trim_end() == "version: 1"

  var changed = List<Node>()
  for record in records[1..] {
    lines = record.lines().map(parse_line)
    expect lines[0].0 == "dn" and lines[1].0 == "changetype"
    node = node_named(lines[0].1.utf8_lossy())
    match lines[1].1.utf8_lossy() {
      "add" => add(edit contents, node, lines[2..])
      "modify" => modify(edit contents[node], lines[2..])
      "delete" => delete(edit contents, node, lines[2..])
      else => panic("unknown change type")
    }

    changed.push(node)
  }

  changed
}

fn parse_line(line: Str) -> Line {
  (label, after_colon) = line.cut(':')
  rest = after_colon else ""
  if rest.strip_prefix(": ") is some(digits) {
    return (label, codec.from_base64(digits) else panic("bad base64"))
  }

  plain = rest.trim()
  expect not plain.starts_with(":") and not plain.starts_with("<")
  (label, copy plain.bytes)
}

fn node_named(name: Str) -> Node {
  Node.all.first_where(node => name == node.spelling or name == node.other_spelling)
    else panic("unknown name: {name}")
}

fn kind_named(label: Str) -> Kind {
  Kind.all.first_where(kind => label == kind.spelling or label == kind.other_spelling)
    else panic("unknown attribute: {label}")
}

fn add(edit contents: Contents, node: Node, lines: [Line]) {
  expect not contents.has(node) and not lines.is_empty()
  if node.parent() is some(parent) { expect contents.has(parent) }

  var values = Values()
  for (label, value) in lines { expect values.add((kind_named(label), value)) }
  contents[node] = values
}

fn delete(edit contents: Contents, node: Node, lines: [Line]) {
  expect lines.is_empty() and not contents.any((other, _) => other.parent() == node)
  expect contents.swap_remove(node) is not none
}

fn modify(edit values: Values, lines: [Line]) {
  expect lines.last()?.0 == "-"
  for operation in lines[..lines.size - 1].split_where(line => line.0 == "-") {
    verb = operation[0].0
    kind = kind_named(operation[0].1.utf8_lossy())
    expect verb == "replace" or (kind.has_equality and operation.size > 1)
    if verb == "replace" { values.retain(held => held.0 != kind) }

    for (label, value) in operation[1..] {
      expect kind_named(label) == kind
      match verb {
        "add" | "replace" => expect values.add((kind, value))
        "delete" => expect values.swap_remove((kind, value))
        else => panic("unknown operation")
      }
    }
  }
}
