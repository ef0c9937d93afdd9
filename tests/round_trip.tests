// Applies the library's files to a model of a server, for generated pairs of directories.

import codec
import random
import /ldif
import ./plain_names { Place }
import ./server { Contents, Kind, Values }

// These names are chosen to be mistaken for one another.
table Node     | parent_name: Str | spelling: Str               | other_spelling: Str {
  root         | ""               | `dc=x`                      | `DC=\78`
  unit         | "root"           | `ou=a,dc=x`                 | `ou="a", dc=x`
  child        | "unit"           | `cn=b,ou=a,dc=x`            | `cn=#040162,ou=a,dc=x`
  grandchild   | "child"          | `cn=é+uid=1,cn=b,ou=a,dc=x` | `uid=1+cn=\C3\A9,cn=b,ou=a,dc=x`
  false_child  | "root"           | `cn=b\,ou=a,dc=x`           | `cn=b\2cou\3Da,dc=x`
  spaced_unit  | "root"           | `ou=a\ ,dc=x`               | `ou=a\20,dc=x`
  spaced_child | "spaced_unit"    | `cn=b,ou=a\ ,dc=x`          | `cn=b,ou="a ",dc=x`
}

fn Node.parent(self) -> Node? { Node.from_name(@parent_name) }

fn Node.place(self) -> Place {
  plain_names.parse(@spelling) else panic("bad name: {@spelling}")
}

// A few fixed values make the two files overlap.
type Value = word | indented | empty | long | bytes(List<u8>)
type Presence = export_only | copy_only | both

// One value of one entry, which exists along with its ancestors in either file or in both.
type Fact { node: Node, kind: Kind, value: Value, presence: Presence }

type Width = Int where 2 <= it <= 90

// The choices that a file's writer has, none of which should matter.
type Style { other_spellings: Bool, always_base64: Bool, crlf: Bool, width: Width, seed: u8 }

fn Value.contents(self) -> List<u8> {
  match self {
    :word => concat(["word"])
    :indented => concat(["  word"])
    :empty => []
    :long => concat(["so long ".repeat(30), "!"])
    :bytes(bytes) => bytes
  }
}

fn contents_of(facts: [Fact]) -> Contents {
  var contents = Contents()
  for fact in facts {
    var next: Node? = fact.node
    while next is some(node) {
      contents.get_or_insert(node.place(), Values()).add((Kind.class, concat(["top"])))
      next = node.parent()
    }

    contents[fact.node.place()].add((fact.kind, fact.value.contents()))
  }

  contents
}

fn file_of(contents: Contents, style: Style) -> List<u8> {
  var rng = random.new(style.seed), out = List<u8>()
  var nodes = Node.all.filter(node => contents.has(node.place()))
  rng.shuffle(edit nodes)
  for node in nodes {
    add_line(
      edit out,
      "dn",
      if style.other_spellings { node.other_spelling } else { node.spelling },
      style,
    )
    var values = contents[node.place()].keys()
    if rng.below(2) == 0 { values.push(values[0]) }
    rng.shuffle(edit values)
    for (kind, value) in values {
      add_line(
        edit out,
        if rng.below(2) == 0 { kind.other_spelling } else { kind.spelling },
        value,
        style,
      )
    }

    out.extend(line_end(style))
  }

  out
}

fn line_end(style: Style) -> Str {
  if style.crlf { "\r\n" } else { "\n" }
}

fn add_line(edit out: List<u8>, label: Str, value: [u8], style: Style) {
  is_plain = not style.always_base64
    and value.utf8() is not none
    and value.first() != ' '
    and not value.any(byte => byte is 0 | '\r' | '\n')

  line = if is_plain {
    concat([label, ": ", value])
  } else {
    concat([label, ":: ", codec.base64(value)])
  }

  for part in line.chunks(style.width) { out.extend(concat([part, line_end(style), " "])) }
  _ = out.pop()
}

fn expect_round_trip(facts: [Fact], export_style: Style, copy_style: Style) {
  before = contents_of(facts.filter(fact => fact.presence != :copy_only))
  after = contents_of(facts.filter(fact => fact.presence != :export_only))
  files = ldif.compare(file_of(before, export_style), file_of(after, copy_style))

  var directory = copy before
  changed = server.apply(edit directory, files.changes)
  expect directory == after
  undone = server.apply(edit directory, files.undo)
  expect directory == before
  expect undone == changed.reversed()

  // There's one record for each entry that differs, and none for any other.
  for place in before.keys() + after.keys() + changed {
    expect changed.count(other => other == place) == Int(before.get(place) != after.get(place))
  }

  expect files.added == after.count((place, _) => not before.has(place))
  expect files.deleted == before.count((place, _) => not after.has(place))
  expect files.modified == changed.size - files.added - files.deleted
  expect_partial_reversals(before, files)
}

// If only the first n changes were applied, the last n records of the reversal undo them. That's so
// for every n if each record is undone by its own opposite.
fn expect_partial_reversals(before: Contents, files: ldif.ChangeFiles) {
  opposites = server.records_of(files.undo).reversed()
  var directory = copy before
  for i, record in server.records_of(files.changes) {
    earlier = copy directory
    _ = server.apply_record(edit directory, record)
    var restored = copy directory
    _ = server.apply_record(edit restored, opposites[i])
    expect restored == earlier
  }
}

test "the changes make the edited copy, and the reversal restores the export" (
  facts: List<Fact>,
  export_style: Style,
  copy_style: Style,
) {
  expect_round_trip(facts, export_style, copy_style)
}

test "every edit of an attribute with two values is made and undone" {
  kind = each(Kind.all)
  facts = [
    Fact { node: :child, kind: :class, value: :word, presence: :both },
    Fact { node: :child, kind, value: :indented, presence: each(Presence.all) },
    Fact { node: :child, kind, value: :bytes([0, 0xff, '\n']), presence: each(Presence.all) },
  ]

  style = Style { other_spellings: false, always_base64: false, crlf: false, width: 76, seed: 0 }
  expect_round_trip(facts, style, Style { ..style, other_spellings: true })
}

test "someone who joins a group after the export survives the changes and the reversal" {
  files = ldif.compare("dn: dc=x\ndescription: Ann", "dn: dc=x\ndescription: Bob")
  joined = Map.of_pairs([
    (Node.root.place(), Set.of(["Ann", "Cy"].map(name => (Kind.note, concat([name]))))),
  ])

  var directory = copy joined
  _ = server.apply(edit directory, files.changes)
  expect directory[Node.root.place()].has((Kind.note, concat(["Cy"])))
  _ = server.apply(edit directory, files.undo)
  expect directory == joined
}
