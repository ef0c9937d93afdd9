// Draws a directory and reorganizes it, with or without slips. The files have to be refused just if
// a plain reading of the rules says so, and otherwise have to work on the model of a server.

import random { Rng }
import /ldif { Options }
import /refusals { Problem }
import ./drawing { pick }
import ./plain_names { Pair, Place }
import ./records { of_type, places_of, records_of }
import ./server { Contents, Kind, Values, moved }

data Entry { place: Place, id: Int?, values: List<Pair>, members: List<Place> = [] }

// A careful author uses each name once, and renames all that has to go along.
data Author { rng: Rng, is_careful: Bool, count: Int = 0 }

fn Author.slips(edit self) -> Bool { not @is_careful and @rng.chance(0.04) }

fn Author.draw_component(edit self) -> List<Pair> {
  @count += 1
  kinds = pick(edit @rng, ["cn", "cn", "uid", "cn uid"])
  kinds.words().map(kind => {
    suffix = if @is_careful { "{@count}" } else { "" }
    Pair { kind, value: concat([pick(edit @rng, ["a", "b", "c"]), suffix]) }
  })
}

fn Author.draw_parent(edit self, entries: [Entry]) -> Place {
  pick(edit @rng, entries.map(entry => entry.place) + [Place()])
}

fn Author.add(edit self, edit entries: List<Entry>) {
  values = @draw_component()
  place = @draw_parent(entries) + [values]
  id: Int? = if @rng.chance(0.8) { @count } else { none }
  if not has(entries, place) { entries.push(Entry { place, id, values }) }
}

fn Author.add_member(edit self, edit entries: List<Entry>) {
  var member = pick(edit @rng, entries).place
  if not @is_careful and @rng.chance(0.4) { member[member.size - 1] = @draw_component() }
  entries[@rng.below(entries.size)].members.push(member)
}

fn Author.rename(edit self, edit entries: List<Entry>, at: Int) {
  place = copy entries[at].place
  parent = if @rng.chance(0.4) { parent_of(place) } else { @draw_parent(entries) }
  component = if @rng.chance(0.4) { first_of(place) } else { @draw_component() }
  target = parent + [component]
  if parent.starts_with(place) and not @slips() { return }

  entries[at].values.retain(_ => not @is_careful and @rng.chance(0.3))
  if not @slips() { entries[at].values.extend(component) }
  for edit entry in entries {
    if not @slips() { entry.place = moved(entry.place, place, target) }
    for edit member in entry.members {
      if not @slips() { member = moved(member, place, target) }
    }
  }
}

fn Author.edit_once(edit self, edit entries: List<Entry>) {
  at = @rng.below(entries.size)
  match @rng.below(8) {
    0 | 1 => @add(edit entries)
    2 => entries[at].members.clear()
    3 => {
      is_leaf = entries.count(entry => entry.place.starts_with(entries[at].place)) == 1
      if entries.size > 1 and (is_leaf or @slips()) { entries.remove(at) }
    }
    else => if entries[at].id is not none or @slips() { @rename(edit entries, at) }
  }
}

// Returns an export and its copy, which may both leave out some entries.
fn Author.draw_files(edit self) -> (List<Entry>, List<Entry>) {
  var before = List<Entry>()
  for _ in 0..@rng.between(1, 8) { @add(edit before) }
  for _ in 0..@rng.below(5) { @add_member(edit before) }

  var after = copy before
  for _ in 0..@rng.between(1, 12) { @edit_once(edit after) }
  for _ in 0..@rng.below(5) { @add_member(edit after) }

  hidden =
    before.filter_map(entry => if @is_careful or @rng.chance(0.85) { none } else { entry.id })
  (shown(before, hidden), shown(after, hidden))
}

// Returns an export with many references, and a copy that moves a few entries and deletes most
// others.
fn Author.draw_closures(edit self) -> (List<Entry>, List<Entry>) {
  var before = List<Entry>()
  for _ in 0..@rng.between(6, 20) { @add(edit before) }
  for _ in 0..@rng.below(24) { @add_member(edit before) }

  var after = copy before
  @add(edit after)
  kept = List.filled_by(3, _ => @rng.below(before.size)).filter(at => before[at].id is not none)
  for at in kept { @rename(edit after, at) }

  var places = kept.map(at => copy after[at].place)
  if @rng.chance(0.3) { places.push(pick(edit @rng, after).place) }
  (before, after.filter(entry => places.any(place => place.starts_with(entry.place))))
}

fn shown(entries: [Entry], hidden_ids: [Int]) -> List<Entry> {
  rest = entries.filter(entry => not hidden_ids.any(id => entry.id == id))
  Map.of(rest, entry => (copy entry.place, copy entry)).values()
}

fn parent_of(place: Place) -> Place { copy place[..place.size - 1] }

fn first_of(place: Place) -> List<Pair> { place[place.size - 1] }

fn has(entries: [Entry], place: Place) -> Bool { entries.any(entry => entry.place == place) }

// The way from one file to the other.
data Way { start: [Entry], end: [Entry] }

fn Way.new_place(self, place: Place) -> Place {
  id = @start.first_where(entry => entry.place == place)?.id
  if id is not none and @end.first_where(entry => entry.id == id) is some(same) {
    return same.place
  }

  if place.is_empty() { [] } else { @carried(place) }
}

fn Way.carried(self, place: Place) -> Place { @new_place(parent_of(place)) + [first_of(place)] }

fn Way.is_missing(self, entry: Entry) -> Bool { not has(@end, @new_place(entry.place)) }

fn Way.is_renamed(self, entry: Entry) -> Bool { @new_place(entry.place) != @carried(entry.place) }

fn Way.has_fault(self, checks_members: Bool) -> Bool {
  @start.any(entry => {
    above = @start.filter(other => parent_of(entry.place).starts_with(other.place))
    if above.max_by(other => other.place.size) is some(nearest) {
      if @is_missing(nearest) and nearest.place != parent_of(entry.place) { return true }
    }

    if @is_renamed(entry) { return @is_bad_rename(entry, checks_members) }
    @is_missing(entry) and @end.any(other => other.place.starts_with(@new_place(entry.place)))
  })
}

// A name that changes hands is an old name that's still in use, on one of the two ways.
fn Way.is_bad_rename(self, entry: Entry, checks_members: Bool) -> Bool {
  same = @end.first_where(other => other.id == entry.id) else panic("only an ID renames")
  left = first_of(entry.place).filter(pair => not first_of(same.place).has(pair))
  var used = @end.map(other => other.place)
  if checks_members { used.append(@end.flat_map(other => other.members)) }

  used.any(place => place.starts_with(entry.place) or place.starts_with(@carried(entry.place)))
    or not first_of(entry.place).all(pair => entry.values.has(pair))
    or 0 < left.count(pair => same.values.has(pair)) < left.size
}

// Returns the second file without its references to the entries that are deleted.
fn Way.tidied_end(self) -> List<Entry> {
  deleted = @start.filter(entry => @is_missing(entry)).map(entry => @new_place(entry.place))
  @end.map(entry => Entry {
    ..entry,
    members: entry.members.filter(place => not deleted.has(place)),
  })
}

// Whether an entry would be modified to match one that lacks its ID.
fn Way.loses_id(self, follows_renames: Bool) -> Bool {
  @start.any(entry => {
    other = @end.first_where(other => other.place == @new_place(entry.place)) else return false
    members =
      entry.members.map(place => if follows_renames { @new_place(place) } else { copy place })
    entry.id is not none
      and entry.id != other.id
      and (Set.of(entry.values) != Set.of(other.values) or Set.of(members) != Set.of(other.members))
  })
}

fn spell(place: Place, is_odd: Bool) -> Text {
  components = place.reversed().map(pairs => {
    pairs.map(pair => "{pair.kind}={pair.value.utf8_lossy()}").join("+")
  })

  if not is_odd { return components.join(",") }
  components.join(" , ").replace("cn=", "CN = ").replace("a", `\61`)
}

fn file_of(entries: [Entry], edit rng: Rng, may_respell: fn(Place) -> Bool) -> Text {
  var records = entries.map(entry => {
    var record = "dn: {spell(entry.place, rng.chance(0.5))}\nobjectClass: top\n"
    if entry.id is some(id) { record.add("entryUUID: {id}\n") }
    for pair in entry.values { record.add("{pair.kind}: {pair.value.utf8_lossy()}\n") }
    for member in entry.members {
      record.add("member: {spell(member, may_respell(member) and rng.chance(0.5))}\n")
    }

    record
  })

  rng.shuffle(edit records)
  "version: 1\n{records.join("\n")}"
}

// Returns the files of a careful reorganization. Each entry has the line `objectClass: top`.
pub fn draw_texts(seed: u32) -> (Text, Text) {
  var author = Author { rng: random.new(seed), is_careful: true }
  (before, drawn) = author.draw_files()
  after = Way { start: before, end: drawn }.tidied_end()
  (file_of(before, edit author.rng, _ => false), file_of(after, edit author.rng, _ => false))
}

// An entry whose ID is in both files gets a value that neither shows, so it can't be made anew.
fn contents_of(way: Way, follows_renames: Bool) -> Contents {
  Map.of(way.start, entry => {
    var values = Set.of([(Kind.class, concat(["top"]))])
    if entry.id is some(id) and way.end.any(other => other.id == id) {
      values.add((Kind.note, concat(["{id}"])))
    }

    for pair in entry.values { values.add((server.kind_named(pair.kind), pair.value)) }
    for member in entry.members {
      name = if follows_renames {
        server.own_spelling(member)
      } else {
        concat([spell(member, false)])
      }

      values.add((Kind.member, name))
    }

    (copy entry.place, values)
  })
}

// The directory also has the ancestors that either file implies. They have no values here.
fn first_contents(forward: Way, back: Way, follows_renames: Bool) -> Contents {
  var contents = contents_of(forward, follows_renames)
  for place in implied(forward.start) + implied(back.start).map(above => back.new_place(above)) {
    _ = contents.get_or_insert(place, Values())
  }

  contents
}

fn implied(entries: [Entry]) -> List<Place> {
  places = entries.flat_map(entry => List.filled_by(entry.place.size, i => copy entry.place[..=i]))
  places.filter(place => not has(entries, place))
}

// Whether a chain of names and parents leads from an entry to one that's added.
fn leads_to(start: Place, goal: Entry, added: [Entry]) -> Bool {
  var reached = Set.of([copy start])
  for _ in added {
    for entry in added {
      if reached.any(place => place.starts_with(entry.place)) { reached.extend(entry.members) }
    }
  }

  reached.any(place => place.starts_with(goal.place))
}

fn expect_made_and_undone(forward: Way, back: Way, files: ldif.ChangeFiles, follows_renames: Bool) {
  added = back.start.filter(entry => back.is_missing(entry))
  changes = records_of(files.changes)
  undo = records_of(files.undo)
  expect files.added == added.size and undo.size == changes.size
  expect files.deleted == forward.start.count(entry => forward.is_missing(entry))
  expect files.renamed == forward.start.count(entry => forward.is_renamed(entry))
  expect files.modified == changes.size - files.added - files.deleted - files.renamed

  first = first_contents(forward, back, follows_renames)
  var directory = copy first
  for i, record in changes {
    place = server.apply_record(edit directory, record, follows_renames)
    if added.first_where(entry => entry.place == place) is some(entry) {
      for member in entry.members.filter(member => has(back.start, member)) {
        expect directory.has(member) or leads_to(member, entry, added)
      }
    }

    var restored = copy directory
    for opposite in undo.last_items(i + 1) {
      _ = server.apply_record(edit restored, opposite, follows_renames)
    }

    expect restored == first
  }

  directory.retain((_, values) => not values.is_empty())
  expect directory == contents_of(back, follows_renames)
}

// Returns the leavers that can't go first, by the names that they have after the renames.
fn Way.waiting(self) -> Set<Place> {
  missing = @start.filter(entry => @is_missing(entry))
  places = missing.map(entry => @new_place(entry.place))
  leavers = missing.map(entry => {
    named = entry.members + entry.members.map(member => @new_place(member))
    Entry {
      ..entry,
      place: @new_place(entry.place),
      members: named.filter(place => places.has(place)),
    }
  })

  var waiting = Set<Place>()
  for entry in missing {
    if @start.any(other => other.place.starts_with(entry.place) and not @is_missing(other)) {
      waiting.add(@new_place(entry.place))
    }
  }

  for _ in leavers {
    for entry in leavers.filter(leaver => waiting.has(leaver.place)) {
      for other in leavers {
        is_named = entry.members.has(other.place) and not leads_to(other.place, entry, leavers)
        if is_named or entry.place.starts_with(other.place) { waiting.add(other.place) }
      }
    }
  }

  waiting
}

// `usual` has the files that are written without the option.
fn expect_deletions_first(forward: Way, files: ldif.ChangeFiles, usual: ldif.ChangeFiles) {
  waiting = forward.waiting()
  first = forward.start.filter(entry => {
    forward.is_missing(entry) and not waiting.has(forward.new_place(entry.place))
  })

  changes = records_of(files.changes)
  usual_changes = records_of(usual.changes)
  arrivals = of_type(usual_changes, "add modrdn")
  late = of_type(usual_changes, "delete").filter(record => waiting.has(record.place()))
  late_start = first.size + arrivals.size
  late_end = late_start + late.size
  expect changes[..first.size].all(record => record.change_type == "delete")
  expect changes[first.size..late_start] == arrivals
  expect changes[late_start..late_end].sorted_by(record => record.text[..])
    == late.sorted_by(record => record.text[..])
  expect changes[late_end..] == of_type(usual_changes, "modify")

  deleted = places_of(changes[..first.size])
  expect deleted.sorted() == first.map(entry => entry.place).sorted()
  for i, place in deleted {
    for entry in first.filter(other => deleted[i + 1..].has(other.place)) {
      expect not entry.members.has(place) or leads_to(place, entry, first)
    }
  }
}

fn expect_true_words(message: Str, forward: Way, back: Way) {
  adds = back.start.any(entry => back.is_missing(entry))
  deletes = forward.start.any(entry => forward.is_missing(entry))
  match (message.contains(" add"), message.contains(" delete")) {
    (true, true) => expect adds or deletes
    (true, false) => expect adds
    (false, true) => expect deletes
    (false, false) => {}
  }
}

fn check_reorganization(seed: u32, is_careful: Bool, follows_renames: Bool) -> Problem? {
  var author = Author { rng: random.new(seed), is_careful }
  (before, after) = author.draw_files()
  check_files(before, after, edit author, follows_renames)
}

// Returns the problem if the files were refused. A copy that's only refused for naming a leaver is
// tidied, and tried again.
fn check_files(
  before: [Entry],
  after: [Entry],
  edit author: Author,
  follows_renames: Bool,
) -> Problem? {
  forward = Way { start: before, end: after }
  back = Way { start: after, end: before }
  original =
    file_of(before, edit author.rng, place => follows_renames and forward.new_place(place) != place)
  edited =
    file_of(after, edit author.rng, place => follows_renames and back.new_place(place) != place)

  has_fault = forward.has_fault(true) or back.has_fault(follows_renames)
  tidied = forward.tidied_end()
  deleting_first = Options { follows_renames, deletions_first: true }
  files = ldif.compare_with(original, edited, Options { follows_renames }) catch refusal {
    expect ldif.compare_with(original, edited, deleting_first) fails refusal
    expect_true_words(refusal.message(), forward, back)
    if refusal.problem == :names_leaver {
      expect not has_fault and tidied != after
      return check_files(before, tidied, edit author, follows_renames)
    }

    expect not author.is_careful and has_fault == (refusal.problem != :lost_id)
    expect has_fault or (tidied == after and forward.loses_id(follows_renames))
    return refusal.problem
  }

  expect_made_and_undone(forward, back, files, follows_renames)
  expect not has_fault and tidied == after and not forward.loses_id(follows_renames)

  reordered = ldif.compare_with(original, edited, deleting_first)
  expect_made_and_undone(forward, back, reordered, follows_renames)
  expect_deletions_first(forward, reordered, files)
  none
}

test "a careful reorganization is made, and undone from any point" (
  seed: u32,
  follows_renames: Bool,
) {
  _ = check_reorganization(seed, true, follows_renames)
}

test "a careless one is refused, or else is made and undone" (seed: u32, follows_renames: Bool) {
  _ = check_reorganization(seed, false, follows_renames)
}

test "most careless ones are accepted, and some are refused for each reason" {
  problems = List.filled_by(1000, seed => check_reorganization(u32(seed), false, seed % 2 == 0))
  expect problems.count(problem => problem is none) > 500
  for problem in [
    Problem.name_taken,
    :left_at_old_name,
    :early_reference,
    :no_naming_value,
    :split_naming,
    :ancestor_added,
    :ancestor_deleted,
    :missing_parent,
  ] {
    expect problems.has(problem)
  }
}

// Returns the number of leavers that had to wait.
fn check_closures(seed: u32, follows_renames: Bool) -> Int {
  var author = Author { rng: random.new(seed), is_careful: true }
  (before, after) = author.draw_closures()
  _ = check_files(before, after, edit author, follows_renames)
  Way { start: before, end: after }.waiting().size
}

test "when units close, a leaver goes first unless it has to wait" (
  seed: u32,
  follows_renames: Bool,
) {
  _ = check_closures(seed, follows_renames)
}

test "in the drawn closures, it's common for none, one or several leavers to wait" {
  counts = List.filled_by(300, seed => min(check_closures(u32(seed), seed % 2 == 0), 3))
  for size in 0..=3 { expect counts.count(count => count == size) >= 20 }
}
