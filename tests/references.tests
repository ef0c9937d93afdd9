// Draws trees whose entries name one another, and checks the order of the records in both files.

import random { Rng }
import /ldif { Options }
import /refusals { Refusal }
import ./drawing { pick }
import ./exports { plain_style }
import ./plain_names { Pair, Place }
import ./records { of_type, places_of, records_of }

type Presence = export_only | copy_only | both

// `named` has the entries that a directory would look for, which needn't be in either file.
data Entry { presence: Presence, named: List<Place> = [], record: List<u8> = [] }

type Tree = Map<Place, Entry>

const checked_labels: List<Text> = [
  "member", "uniqueMember", "manager", "OWNER", "managedBy", "Member;x-old",
]

const other_labels: List<Text> = ["seeAlso", "memberOf", "description;member"]
const non_names: List<List<u8>> = [concat(["Ann"]), concat(["cn=a,"]), concat(["cn=", [0xff]])]

// Each value is one letter, so that the places sort as the library's keys do.
fn draw_child(parent: Place, edit rng: Rng) -> Place {
  parent + [[Pair { kind: "cn", value: [pick(edit rng, "abcdef".bytes)] }]]
}

fn is_leaver(tree: Tree, place: Place) -> Bool { tree.get(place)?.presence == :export_only }

fn draw_tree(edit rng: Rng, may_name_leavers: Bool = false) -> Tree {
  var tree = Tree()
  usual = pick(edit rng, [Presence.export_only, :copy_only])
  for _ in 0..rng.below(16) {
    parent = if rng.chance(0.5) { Place() } else { pick(edit rng, tree.keys() + [Place()]) }
    var presence = if rng.chance(0.7) { usual } else { pick(edit rng, Presence.all) }
    if tree.get(parent) is some(above) and above.presence != :both { presence = above.presence }
    _ = tree.get_or_insert(draw_child(parent, edit rng), Entry { presence })
  }

  places = tree.keys() + [draw_child([], edit rng)]
  most_values = rng.between(1, 4)
  for place in tree.keys() {
    var entry = copy tree[place]
    exports.add_line(edit entry.record, "dn", drawing.spell(place, edit rng), plain_style)
    exports.add_line(edit entry.record, "owner", pick(edit rng, non_names), plain_style)
    for _ in 0..rng.between(0, most_values) {
      other = pick(edit rng, places)
      label = pick(edit rng, checked_labels + other_labels)
      if label == "memberOf" and entry.presence == :copy_only { continue }  // That's refused.
      is_slip = checked_labels.has(label) and is_leaver(tree, other) and not is_leaver(tree, place)
      if is_slip and not may_name_leavers { continue }
      exports.add_line(edit entry.record, label, drawing.spell(other, edit rng), plain_style)
      if checked_labels.has(label) { entry.named.push(other) }
    }

    tree[place] = entry
  }

  tree
}

fn file_of(tree: Tree, presence: Presence) -> List<u8> {
  entries = tree.values().filter(entry => entry.presence == presence or entry.presence == :both)
  concat(["version: 1\n", entries.map(entry => entry.record).join("\n")])
}

// Whether a chain of these entries leads from one to another, each naming the next or under it.
fn leads_to(tree: Tree, places: [Place], start: Place, goal: Place) -> Bool {
  var reached: List<Place> = [start]
  for _ in places {
    reached = places.filter(next => {
      reached.any(place => place.starts_with(next) or tree[place].named.has(next))
    })
  }

  reached.has(goal)
}

// Whether a directory that checks names accepts the entries in this order, as far as it can in any.
fn can_be_added(tree: Tree, places: [Place]) -> Bool {
  for i, place in places {
    for later in places[i + 1..] {
      if place.starts_with(later) { return false }
      if tree[place].named.has(later) and not leads_to(tree, places, later, place) { return false }
    }
  }

  true
}

type Outcome = plain | ring | reordered | ring_and_reordered

fn check_order(tree: Tree, presence: Presence, adding: [u8], deleting: [u8]) -> Outcome {
  added = places_of(of_type(records_of(adding), "add"))
  by_name = tree.keys().filter(place => tree[place].presence == presence).sorted()
  expect added.sorted() == by_name and can_be_added(tree, added)
  expect places_of(of_type(records_of(deleting), "delete")) == added.reversed()

  // Entries are only moved if the order of their names won't do.
  expect added == by_name or not can_be_added(tree, by_name)

  has_ring = added.any(place => {
    added.any(
      other => other != place
        and tree[place].named.has(other)
        and leads_to(tree, added, other, place)
    )
  })

  match (has_ring, added != by_name) {
    (false, false) => :plain
    (true, false) => :ring
    (false, true) => :reordered
    (true, true) => :ring_and_reordered
  }
}

fn check_drawn_references(seed: u32, options: Options = Options {}) -> List<Outcome> {
  var rng = random.new(seed)
  tree = draw_tree(edit rng)
  files = ldif.compare_with(file_of(tree, :export_only), file_of(tree, :copy_only), options)
  [
    check_order(tree, :copy_only, files.changes, files.undo),
    check_order(tree, :export_only, files.undo, files.changes),
  ]
}

test "an entry is added after its parent, and outside a ring after those that it names" (
  seed: u32,
) {
  _ = check_drawn_references(seed)
  _ = check_drawn_references(seed, Options { deletions_first: true })
}

test "the drawn trees often have rings, and often need another order" {
  outcomes = List.filled_by(300, seed => check_drawn_references(u32(seed))).flatten()
  for outcome in Outcome.all { expect outcomes.count(other => other == outcome) >= 10 }
}

test "the first entry in the copy to name a leaver is refused" (seed: u32, options: Options) {
  var rng = random.new(seed), line = 2
  tree = draw_tree(edit rng, may_name_leavers: true)
  original = file_of(tree, :export_only)
  edited = file_of(tree, :copy_only)
  for place, entry in tree {
    if is_leaver(tree, place) { continue }
    if entry.named.any(other => is_leaver(tree, other)) {
      refusal = Refusal { file: :edited, line, problem: :names_leaver }
      expect ldif.compare_with(original, edited, options) fails refusal
      return
    }

    line += entry.record.count(byte => byte == '\n') + 1
  }

  _ = ldif.compare_with(original, edited, options)
}
