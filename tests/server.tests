// A slow, strict stand-in for a directory server, written from RFC 2849 and RFC 4511. It uses none
// of the library's code, and fails the test at any record that a real server would refuse.

import codec
import ./plain_names { Place }
import ./records { Line, Record, parse_name, records_of }

pub table Kind | spelling: Str             | other_spelling: Str       | has_equality: Bool {
  class        | "objectClass"             | "objectclass"             | true
  note         | "description"             | "DESCRIPTION"             | true
  french_note  | "description;lang-fr;x-a" | "description;X-A;lang-FR" | true
  common_name  | "cn"                      | "CN"                      | true
  user         | "uid"                     | "UID"                     | true
  member       | "member"                  | "MEMBER"                  | true
  photo        | "jpegPhoto"               | "jpegphoto"               | false
  old_photo    | "jpegPhoto;x-old"         | "JPEGPHOTO;X-Old"         | false
}

pub type Values = Set<(Kind, List<u8>)>
pub type Contents = Map<Place, Values>

// Only an entry at the top of the tree can do without a parent.
pub fn lacks_parent(contents: Contents, place: Place) -> Bool {
  place.size > 1 and not contents.has(place[..place.size - 1])
}

// Returns the names of the entries that it changed.
pub fn apply(edit contents: Contents, file: [u8]) -> List<Place> {
  records_of(file).map(record => apply_record(edit contents, record))
}

// A server that follows renames keeps each member in a spelling of its own.
pub fn apply_record(
  edit contents: Contents,
  record: Record,
  follows_renames: Bool = false,
) -> Place {
  lines = if follows_renames { with_own_spellings(record.body) } else { copy record.body }
  place = record.place()
  match record.change_type {
    "add" => add(edit contents, place, lines)
    "modify" => modify(edit contents[place], lines)
    "modrdn" => rename(edit contents, place, lines, follows_renames)
    "delete" => delete(edit contents, place, lines)
    else => panic("unknown change type")
  }

  place
}

// The library takes two spellings of a name for two values, so one operation may give both.
fn with_own_spellings(lines: [Line]) -> List<Line> {
  var respelled = List<Line>(), spellings = Set<[u8]>(), places = Set<Place>()
  for (label, value) in lines {
    if label.lower_ascii() == "member" {
      expect spellings.add(value)
      place = parse_name(value)
      if places.add(place) { respelled.push((label, own_spelling(place))) }
    } else {
      respelled.push((label, value))
      spellings.clear()
      places.clear()
    }
  }

  respelled
}

pub fn own_spelling(place: Place) -> List<u8> {
  components = place.reversed().map(pairs => {
    pairs.map(pair => "{pair.kind}=#04{pair.value.size.hex(2)}{codec.hex(pair.value)}").join("+")
  })

  components.join(",").into_bytes()
}

// The option `binary` says how values are sent, and not which attribute they're of (RFC 4522).
pub fn kind_named(label: Str) -> Kind {
  plain = label.split(';').filter(word => word.lower_ascii() != "binary").join(";")
  Kind.all.first_where(kind => plain == kind.spelling or plain == kind.other_spelling)
    else panic("unknown attribute: {label}")
}

fn add(edit contents: Contents, place: Place, lines: [Line]) {
  expect not contents.has(place) and not lines.is_empty()
  expect not lacks_parent(contents, place)

  var values = Values()
  for (label, value) in lines { expect values.add((kind_named(label), value)) }
  contents[place] = values
}

fn delete(edit contents: Contents, place: Place, lines: [Line]) {
  expect lines.is_empty() and contents.swap_remove(place) is not none
  expect not contents.any((other, _) => other.starts_with(place))
}

// Section 4.9 of RFC 4511.
fn rename(edit contents: Contents, place: Place, lines: [Line], follows_renames: Bool) {
  expect lines[0].0 == "newrdn" and lines[1].0 == "deleteoldrdn" and lines.size <= 3
  expect lines[1].1 == ['0'] or lines[1].1 == ['1']
  [component] = parse_name(lines[0].1) else panic("newrdn has to be one component")
  var parent = copy place[..place.size - 1]
  if lines.get(2) is some((label, name)) {
    expect label == "newsuperior" and parse_name(name) != parent
    parent = parse_name(name)
  }

  target = parent + [component]
  expect not contents.has(target) and not lacks_parent(contents, target)
  expect not target.starts_with(place)

  for pair in place[place.size - 1] {
    if lines[1].1 == ['1'] {
      expect contents[place].swap_remove((kind_named(pair.kind), pair.value))
    }
  }

  for pair in component { contents[place].add((kind_named(pair.kind), pair.value)) }
  contents = Map.of_pairs(contents.map((other, values) => {
    (
      moved(other, place, target),
      if follows_renames { followed(values, place, target) } else { copy values },
    )
  }))
}

pub fn moved(place: Place, top: Place, new_top: Place) -> Place {
  if place.starts_with(top) { new_top + place[top.size..] } else { copy place }
}

fn followed(values: Values, top: Place, new_top: Place) -> Values {
  Set.of(values.map(((kind, value)) => {
    if kind != :member { return (kind, copy value) }
    (kind, own_spelling(moved(parse_name(value), top, new_top)))
  }))
}

fn modify(edit values: Values, lines: [Line]) {
  expect lines.last()?.0 == "-"
  for operation in lines[..lines.size - 1].split_where(line => line.0 == "-") {
    verb = operation[0].0
    kind = kind_named(operation[0].1.utf8_lossy())
    expect verb == "replace" or (kind.has_equality and operation.size > 1)
    if verb == "replace" { values.retain(held => held.0 != kind) }

    for (label, value) in operation[1..] {
      expect kind_named(label) == kind
      match verb {
        "add" | "replace" => expect values.add((kind, value))
        "delete" => expect values.swap_remove((kind, value))
        else => panic("unknown operation")
      }
    }
  }
}
