// Applies the library's files to a model of a server, for generated pairs of directories.

import random { Rng }
import /ldif { Options }
import /refusals { Problem, Refusal }
import ./drawing { pick }
import ./exports { Style, plain_style }
import ./plain_names { Place, without_spacing }
import ./records { records_of }
import ./server { Contents, Kind, Values }

// These names are chosen to be mistaken for one another.
table Node     | parent_name: Str | spelling: Str               | other_spelling: Str {
  root         | ""               | `dc=x`                      | `DC=\78`
  unit         | "root"           | `ou=a,dc=x`                 | `ou="a", dc=x`
  child        | "unit"           | `cn=b,ou=a,dc=x`            | `cn=#040162,ou=a,dc=x`
  grandchild   | "child"          | `cn=é+uid=1,cn=b,ou=a,dc=x` | `uid=1+cn=\C3\A9,cn=b,ou=a,dc=x`
  false_child  | "root"           | `cn=b\,ou=a,dc=x`           | `cn=b\2cou\3Da,dc=x`
  spaced_unit  | "root"           | `ou=a\ ,dc=x`               | `ou=a\20,dc=x`
  spaced_child | "spaced_unit"    | `cn=b,ou=a\ ,dc=x`          | `cn=b,ou="a ",dc=x`
}

fn Node.parent(self) -> Node? { Node.from_name(@parent_name) }

fn Node.place(self) -> Place {
  plain_names.parse(@spelling) else panic("bad name: {@spelling}")
}

// A few fixed values make the two files overlap.
type Value = word | indented | empty | long | bytes(List<u8>)
type Presence = export_only | copy_only | both

// One value of one entry, which exists along with its ancestors in either file or in both.
type Fact { node: Node, kind: Kind, value: Value, presence: Presence }

fn Value.contents(self) -> List<u8> {
  match self {
    :word => concat(["word"])
    :indented => concat(["  word"])
    :empty => []
    :long => concat(["so long ".repeat(30), "!"])
    :bytes(bytes) => bytes
  }
}

fn contents_of(facts: [Fact]) -> Contents {
  var contents = Contents()
  for fact in facts {
    var next: Node? = fact.node
    while next is some(node) {
      contents.get_or_insert(node.place(), Values()).add((Kind.class, concat(["top"])))
      next = node.parent()
    }

    contents[fact.node.place()].add((fact.kind, fact.value.contents()))
  }

  contents
}

fn file_of(contents: Contents, style: Style) -> List<u8> {
  exports.file_of(contents, style, place => {
    node = Node.all.first_where(node => node.place() == place) else panic("not a fixed name")
    copy if style.other_spellings { node.other_spelling } else { node.spelling }
  })
}

// A copy is refused if it has a new `cn` that isn't text, so this makes each of those a `uid`.
fn without_garbled_text(before: Contents, after: Contents) -> Contents {
  Map.of_pairs(after.map((place, values) => {
    kept = values.map(field => {
      is_new = not (before.get(place) is some(held) and held.has(field))
      is_garbled = is_new and field.0 == :common_name and field.1.utf8() is none
      (if is_garbled { Kind.user } else { field.0 }, copy field.1)
    })

    (copy place, Set.of(kept))
  }))
}

fn expect_round_trip(facts: [Fact], export_style: Style, copy_style: Style) {
  before = contents_of(facts.filter(fact => fact.presence != :copy_only))
  drawn = contents_of(facts.filter(fact => fact.presence != :export_only))
  after = without_garbled_text(before, drawn)
  original = file_of(before, export_style)
  files = ldif.compare(original, file_of(after, copy_style)) catch refusal {
    expect refusal.problem == :respaced_name and respaces_name(before, after)
    return
  }

  expect_made_and_undone(before, after, files)
  if drawn != after {
    garbled = file_of(drawn, copy_style)
    expect ldif.compare(original, garbled) fails Refusal { problem: :garbled_text, .. }
  }
}

fn respaces_name(before: Contents, after: Contents) -> Bool {
  deleted = before.keys().filter(place => not after.has(place)).map(without_spacing)
  after.any((place, _) => not before.has(place) and deleted.has(without_spacing(place)))
}

fn expect_made_and_undone(before: Contents, after: Contents, files: ldif.ChangeFiles) {
  expect not respaces_name(before, after)

  var directory = copy before
  changed = server.apply(edit directory, files.changes)
  expect directory == after
  undone = server.apply(edit directory, files.undo)
  expect directory == before
  expect undone == changed.reversed()

  // There's one record for each entry that differs, and none for any other.
  for place in before.keys() + after.keys() + changed {
    expect changed.count(other => other == place) == Int(before.get(place) != after.get(place))
  }

  expect files.added == after.count((place, _) => not before.has(place))
  expect files.deleted == before.count((place, _) => not after.has(place))
  expect files.modified == changed.size - files.added - files.deleted
  expect_partial_reversals(before, files)
}

// If only the first n changes were applied, the last n records of the reversal undo them. That's so
// for every n if each record is undone by its own opposite.
fn expect_partial_reversals(before: Contents, files: ldif.ChangeFiles) {
  opposites = records_of(files.undo).reversed()
  var directory = copy before
  for i, record in records_of(files.changes) {
    earlier = copy directory
    _ = server.apply_record(edit directory, record)
    var restored = copy directory
    _ = server.apply_record(edit restored, opposites[i])
    expect restored == earlier
  }
}

test "the changes make the edited copy, and the reversal restores the export" (
  facts: List<Fact>,
  export_style: Style,
  copy_style: Style,
) {
  expect_round_trip(facts, export_style, copy_style)
}

test "every edit of an attribute with two values is made and undone" {
  kind = each(Kind.all)
  facts = [
    Fact { node: :child, kind: :class, value: :word, presence: :both },
    Fact { node: :child, kind, value: :indented, presence: each(Presence.all) },
    Fact { node: :child, kind, value: :bytes([0, 0xff, '\n']), presence: each(Presence.all) },
  ]

  expect_round_trip(facts, plain_style, Style { ..plain_style, other_spellings: true })
}

// Whether a file has a value, and if so whether its label has the option `binary`.
type Labeling = absent | plain | binary | both_ways

// Returns a file whose one entry has the value i as `labelings[i]` says, and what that file means.
fn labeled_entry(kind: Kind, labelings: [Labeling]) -> (Text, Contents) {
  var file = "dn: dc=x\nobjectClass: top\n", values = Set.of([(Kind.class, concat(["top"]))])
  for i, labeling in labelings {
    if labeling is :plain | :both_ways { file.add("{kind.spelling}: {i}\n") }
    if labeling is :binary | :both_ways { file.add("{kind.other_spelling};Binary: {i}\n") }
    if labeling != :absent { values.add((kind, concat(["{i}"]))) }
  }

  (file, Map.of_pairs([(Node.root.place(), values)]))
}

fn is_mixed(labelings: [Labeling]) -> Bool {
  labelings.has(:both_ways) or (labelings.has(:plain) and labelings.has(:binary))
}

test "an edit is made and undone whichever values have ;binary, unless one file mixes the two" {
  kind = each(Kind.note, :french_note, :photo, :old_photo)
  was = [each(Labeling.all), each(Labeling.all)]
  wanted = [each(Labeling.all), each(Labeling.all)]
  (original, before) = labeled_entry(kind, was)
  (edited, after) = labeled_entry(kind, wanted)
  files = ldif.compare(original, edited) catch refusal {
    expect was != wanted and is_mixed(if refusal.file == :original { was } else { wanted })
    return
  }

  var directory = copy before
  _ = server.apply(edit directory, files.changes)
  expect directory == after
  _ = server.apply(edit directory, files.undo)
  expect directory == before
}

test "someone who joins a group after the export survives the changes and the reversal" {
  files = ldif.compare("dn: dc=x\ndescription: Ann\n", "dn: dc=x\ndescription: Bob\n")
  joined = Map.of_pairs([
    (Node.root.place(), Set.of(["Ann", "Cy"].map(name => (Kind.note, concat([name]))))),
  ])

  var directory = copy joined
  _ = server.apply(edit directory, files.changes)
  expect directory[Node.root.place()].has((Kind.note, concat(["Cy"])))
  _ = server.apply(edit directory, files.undo)
  expect directory == joined
}

// An entry with no presence is in neither file. The directory has it all the same, and it stays.
type Tree = Map<Place, Presence?>

// An entry mostly comes or goes with its parent, so that most pairs of files are accepted.
fn draw_tree(edit rng: Rng) -> Tree {
  var tree = Tree()
  for _ in 0..rng.below(16) {
    parent = pick(edit rng, tree.keys() + [Place()])
    var presence: Presence? = pick(edit rng, Presence.all)
    if rng.chance(0.4) { presence = none }
    if tree.get(parent) is some(some(:export_only | :copy_only)) and rng.chance(0.85) {
      presence = tree[parent]
    }

    tree[parent + [drawing.draw_component(edit rng)]] = presence
  }

  // The files give no sign of an entry that's left out, unless one that's in them is under it.
  shown = tree.keys().filter(place => tree[place] is not none)
  tree.retain((place, _) => shown.any(other => other.starts_with(place)))
  tree
}

fn draw_values(edit rng: Rng) -> Values {
  Set.of(List.filled_by(rng.between(1, 4), _ => {
    value = pick(edit rng, [Value.word, :indented, :empty, :long, :bytes([0, 0xff])])
    (pick(edit rng, Kind.all), value.contents())
  }))
}

// Returns the directory as it is, and as it's meant to be.
fn draw_contents(tree: Tree, edit rng: Rng) -> (Contents, Contents) {
  var before = Contents(), after = Contents()
  for place, presence in tree {
    var values = draw_values(edit rng)
    if presence != :copy_only { before[place] = values }
    if presence == :both and rng.chance(0.7) {
      values.retain(_ => rng.chance(0.5))
      values.add_all(draw_values(edit rng))
    }

    if presence != :export_only { after[place] = values }
  }

  (before, after)
}

fn partial_file(take contents: Contents, tree: Tree, style: Style, edit rng: Rng) -> List<u8> {
  contents.retain((place, _) => tree[place] is not none)
  exports.file_of(contents, style, place => drawing.spell(place, edit rng))
}

fn has_orphan(contents: Contents) -> Bool {
  contents.any((place, _) => server.lacks_parent(contents, place))
}

// The files have to be refused just if no directory could be as one of them says, or they change a
// name's spacing. Returns the problem if they were.
fn check_drawn_tree(seed: u32, export_style: Style, copy_style: Style) -> Problem? {
  var rng = random.new(seed)
  tree = draw_tree(edit rng)
  (before, drawn) = draw_contents(tree, edit rng)
  after = without_garbled_text(before, drawn)
  original = partial_file(before, tree, export_style, edit rng)
  edited = partial_file(after, tree, copy_style, edit rng)
  files = ldif.compare(original, edited) catch refusal {
    expect (refusal.problem == :respaced_name) == respaces_name(before, after)
    expect refusal.problem == :respaced_name or has_orphan(before) or has_orphan(after)
    return refusal.problem
  }

  expect_made_and_undone(before, after, files)
  expect not has_orphan(before) and not has_orphan(after)

  reordered = ldif.compare_with(original, edited, Options { deletions_first: true })
  expect_made_and_undone(before, after, reordered)
  if drawn != after {
    garbled = partial_file(drawn, tree, copy_style, edit rng)
    expect ldif.compare(original, garbled) fails Refusal { problem: :garbled_text, .. }
  }

  none
}

test "drawn names make the round trip, in files that leave out some of their ancestors" (
  seed: u32,
  export_style: Style,
  copy_style: Style,
) {
  _ = check_drawn_tree(seed, export_style, copy_style)
}

test "most drawn trees are accepted, and some are refused for each reason" {
  problems = List.filled_by(300, seed => check_drawn_tree(u32(seed), plain_style, plain_style))
  expect problems.count(problem => problem is none) > 150
  for problem in [Problem.ancestor_added, :ancestor_deleted, :missing_parent] {
    expect problems.has(problem)
  }
}
