// Draws a directory, and reorganizes it with or without mistakes.

import random { Rng }
import /tests/drawing { pick }
import /tests/plain_names { Pair, Place }
import /tests/server { moved }
import ./faults { tidied_end }
import ./files { file_of }
import ./ways { Entry, Way, first_of, has, parent_of }

// A careful author uses each name once, and renames all that has to go along.
pub data Author { rng: Rng, is_careful: Bool, count: Int = 0 }

fn Author.makes_mistake(edit self) -> Bool { not @is_careful and @rng.chance(0.04) }

fn Author.draw_component(edit self) -> List<Pair> {
  @count += 1
  kinds = pick(edit @rng, ["cn", "cn", "uid", "cn uid"])
  kinds.words().map(kind => {
    suffix = if @is_careful { "{@count}" } else { "" }
    Pair { kind, value: concat([pick(edit @rng, ["a", "b", "c"]), suffix]) }
  })
}

fn Author.draw_parent(edit self, entries: [Entry]) -> Place {
  pick(edit @rng, entries.map(entry => entry.place) + [Place()])
}

fn Author.add(edit self, edit entries: List<Entry>) {
  values = @draw_component()
  place = @draw_parent(entries) + [values]
  id: Int? = if @rng.chance(0.8) { @count } else { none }
  if not has(entries, place) { entries.push(Entry { place, id, values }) }
}

fn Author.add_member(edit self, edit entries: List<Entry>) {
  var member = pick(edit @rng, entries).place
  if not @is_careful and @rng.chance(0.4) { member[member.size - 1] = @draw_component() }
  entries[@rng.below(entries.size)].members.push(member)
}

fn Author.rename(edit self, edit entries: List<Entry>, at: Int) {
  place = copy entries[at].place
  parent = if @rng.chance(0.4) { parent_of(place) } else { @draw_parent(entries) }
  component = if @rng.chance(0.4) { first_of(place) } else { @draw_component() }
  target = parent + [component]
  if parent.starts_with(place) and not @makes_mistake() { return }

  entries[at].values.retain(_ => not @is_careful and @rng.chance(0.3))
  if not @makes_mistake() { entries[at].values.extend(component) }
  for edit entry in entries {
    if not @makes_mistake() { entry.place = moved(entry.place, place, target) }
    for edit member in entry.members {
      if not @makes_mistake() { member = moved(member, place, target) }
    }
  }
}

fn Author.edit_once(edit self, edit entries: List<Entry>) {
  at = @rng.below(entries.size)
  match @rng.below(8) {
    0 | 1 => @add(edit entries)
    2 => entries[at].members.clear()
    3 => {
      is_leaf = entries.count(entry => entry.place.starts_with(entries[at].place)) == 1
      if entries.size > 1 and (is_leaf or @makes_mistake()) { entries.remove(at) }
    }
    else => if entries[at].id is not none or @makes_mistake() { @rename(edit entries, at) }
  }
}

// Returns an export and its copy, which may both leave out some entries.
pub fn Author.draw_files(edit self) -> (List<Entry>, List<Entry>) {
  var before = List<Entry>()
  for _ in 0..@rng.between(1, 8) { @add(edit before) }
  for _ in 0..@rng.below(5) { @add_member(edit before) }

  var after = copy before
  for _ in 0..@rng.between(1, 12) { @edit_once(edit after) }
  for _ in 0..@rng.below(5) { @add_member(edit after) }

  hidden =
    before.filter_map(entry => if @is_careful or @rng.chance(0.85) { none } else { entry.id })
  (shown(before, hidden), shown(after, hidden))
}

// Returns an export with many references, and a copy that moves a few entries and deletes most
// others.
pub fn Author.draw_closures(edit self) -> (List<Entry>, List<Entry>) {
  var before = List<Entry>()
  for _ in 0..@rng.between(6, 20) { @add(edit before) }
  for _ in 0..@rng.below(24) { @add_member(edit before) }

  var after = copy before
  @add(edit after)
  kept = List.filled_by(3, _ => @rng.below(before.size)).filter(at => before[at].id is not none)
  for at in kept { @rename(edit after, at) }

  var places = kept.map(at => copy after[at].place)
  if @rng.chance(0.3) { places.push(pick(edit @rng, after).place) }
  (before, after.filter(entry => places.any(place => place.starts_with(entry.place))))
}

fn shown(entries: [Entry], hidden_ids: [Int]) -> List<Entry> {
  rest = entries.filter(entry => not hidden_ids.any(id => entry.id == id))
  Map.of(rest, entry => (copy entry.place, copy entry)).values()
}

// Returns the files of a careful reorganization. Each entry has the line `objectClass: top`.
pub fn draw_texts(seed: u32) -> (Text, Text) {
  var author = Author { rng: random.new(seed), is_careful: true }
  (before, drawn) = author.draw_files()
  after = tidied_end(Way { start: before, end: drawn })
  (file_of(before, edit author.rng, _ => false), file_of(after, edit author.rng, _ => false))
}
