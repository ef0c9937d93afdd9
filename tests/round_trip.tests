// Applies the library's files to a model of a server, for generated pairs of directories.

import codec
import random
import /ldif
import ./server { Contents, Kind, Node, Values }

// A few fixed values make the two files overlap.
type Value = word | indented | empty | long | bytes(List<u8>)
type Presence = export_only | copy_only | both

// One value of one entry, which exists along with its ancestors in either file or in both.
type Fact { node: Node, kind: Kind, value: Value, presence: Presence }

type Width = Int where 2 <= it <= 90

// The choices that a file's writer has, none of which should matter.
type Style { other_spellings: Bool, always_base64: Bool, crlf: Bool, width: Width, seed: u8 }

fn Value.contents(self) -> List<u8> {
  match self {
    :word => concat(["word"])
    :indented => concat(["  word"])
    :empty => []
    :long => concat(["so long ".repeat(30), "!"])
    :bytes(bytes) => bytes
  }
}

fn contents_of(facts: [Fact]) -> Contents {
  var contents = Contents()
  for fact in facts {
    var next: Node? = fact.node
    while next is some(node) {
      contents.get_or_insert(node, Values()).add((Kind.class, concat(["top"])))
      next = node.parent()
    }

    contents[fact.node].add((fact.kind, fact.value.contents()))
  }

  contents
}

fn file_of(contents: Contents, style: Style) -> List<u8> {
  var rng = random.new(style.seed), out = List<u8>(), nodes = contents.keys()
  rng.shuffle(edit nodes)
  for node in nodes {
    add_line(
      edit out,
      "dn",
      if style.other_spellings { node.other_spelling } else { node.spelling },
      style,
    )
    var values = contents[node].keys()
    if rng.below(2) == 0 { values.push(values[0]) }
    rng.shuffle(edit values)
    for (kind, value) in values {
      add_line(
        edit out,
        if rng.below(2) == 0 { kind.other_spelling } else { kind.spelling },
        value,
        style,
      )
    }

    out.extend(line_end(style))
  }

  out
}

fn line_end(style: Style) -> Str {
  if style.crlf { "\r\n" } else { "\n" }
}

fn add_line(edit out: List<u8>, label: Str, value: [u8], style: Style) {
  is_plain = not style.always_base64
    and value.utf8() is not none
    and value.first() != ' '
    and not value.any(byte => byte is 0 | '\r' | '\n')

  line = if is_plain {
    concat([label, ": ", value])
  } else {
    concat([label, ":: ", codec.base64(value)])
  }

  for part in line.chunks(style.width) { out.extend(concat([part, line_end(style), " "])) }
  _ = out.pop()
}

fn expect_round_trip(facts: [Fact], export_style: Style, copy_style: Style) {
  before = contents_of(facts.filter(fact => fact.presence != :copy_only))
  after = contents_of(facts.filter(fact => fact.presence != :export_only))
  files = ldif.compare(file_of(before, export_style), file_of(after, copy_style))

  var directory = copy before
  changed = server.apply(edit directory, files.changes)
  expect directory == after
  undone = server.apply(edit directory, files.undo)
  expect directory == before
  expect undone == changed.reversed()

  // There's one record for each entry that differs, and none for any other.
  for node in Node.all {
    expect changed.count(other => other == node) == Int(before.get(node) != after.get(node))
  }

  expect files.added == after.count((node, _) => not before.has(node))
  expect files.deleted == before.count((node, _) => not after.has(node))
  expect files.modified == changed.size - files.added - files.deleted
}

test "the changes make the edited copy, and the reversal restores the export" (
  facts: List<Fact>,
  export_style: Style,
  copy_style: Style,
) {
  expect_round_trip(facts, export_style, copy_style)
}

test "every edit of an attribute with two values is made and undone" {
  kind = each(Kind.all)
  facts = [
    Fact { node: :child, kind: :class, value: :word, presence: :both },
    Fact { node: :child, kind, value: :indented, presence: each(Presence.all) },
    Fact { node: :child, kind, value: :bytes([0, 0xff, '\n']), presence: each(Presence.all) },
  ]

  style = Style { other_spellings: false, always_base64: false, crlf: false, width: 76, seed: 0 }
  expect_round_trip(facts, style, Style { ..style, other_spellings: true })
}

test "someone who joins a group after the export survives the changes and the reversal" {
  files = ldif.compare("dn: dc=x\ndescription: Ann", "dn: dc=x\ndescription: Bob")
  joined =
    Map.of_pairs([(Node.root, Set.of(["Ann", "Cy"].map(name => (Kind.note, concat([name])))))])

  var directory = copy joined
  _ = server.apply(edit directory, files.changes)
  expect directory[:root].has((Kind.note, concat(["Cy"])))
  _ = server.apply(edit directory, files.undo)
  expect directory == joined
}
