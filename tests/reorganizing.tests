// Draws a directory and reorganizes it, with or without mistakes. The files have to be refused just
// if a plain reading of the rules says so, and otherwise have to work on the model of a server.

import random
import /ldif { Options }
import /refusals { Problem }
import ./records { of_type, places_of, records_of }
import ./reorganizing/authors { Author }
import ./reorganizing/faults
import ./reorganizing/files { contents_of, file_of, first_contents }
import ./reorganizing/waiting { waiting_leavers }
import ./reorganizing/ways { Entry, Way, has, leads_to }
import ./server

fn expect_made_and_undone(forward: Way, back: Way, files: ldif.ChangeFiles, follows_renames: Bool) {
  added = back.start.filter(entry => back.is_missing(entry))
  changes = records_of(files.changes)
  undo = records_of(files.undo)
  expect files.added == added.size and undo.size == changes.size
  expect files.deleted == forward.start.count(entry => forward.is_missing(entry))
  expect files.renamed == forward.start.count(entry => forward.is_renamed(entry))
  expect files.modified == changes.size - files.added - files.deleted - files.renamed

  first = first_contents(forward, back, follows_renames)
  var directory = copy first
  for i, record in changes {
    place = server.apply_record(edit directory, record, follows_renames)
    if added.first_where(entry => entry.place == place) is some(entry) {
      for member in entry.members.filter(member => has(back.start, member)) {
        expect directory.has(member) or leads_to(member, entry, added)
      }
    }

    var restored = copy directory
    for opposite in undo.last_items(i + 1) {
      _ = server.apply_record(edit restored, opposite, follows_renames)
    }

    expect restored == first
  }

  directory.retain((_, values) => not values.is_empty())
  expect directory == contents_of(back, follows_renames)
}

// `usual` has the files that are written without the option.
fn expect_deletions_first(forward: Way, files: ldif.ChangeFiles, usual: ldif.ChangeFiles) {
  waiting = waiting_leavers(forward)
  first = forward.start.filter(entry => {
    forward.is_missing(entry) and not waiting.has(forward.new_place(entry.place))
  })

  changes = records_of(files.changes)
  usual_changes = records_of(usual.changes)
  arrivals = of_type(usual_changes, "add modrdn")
  late = of_type(usual_changes, "delete").filter(record => waiting.has(record.place()))
  late_start = first.size + arrivals.size
  late_end = late_start + late.size
  expect changes[..first.size].all(record => record.change_type == "delete")
  expect changes[first.size..late_start] == arrivals
  expect changes[late_start..late_end].sorted_by(record => record.text[..])
    == late.sorted_by(record => record.text[..])
  expect changes[late_end..] == of_type(usual_changes, "modify")

  deleted = places_of(changes[..first.size])
  expect deleted.sorted() == first.map(entry => entry.place).sorted()
  for i, place in deleted {
    for entry in first.filter(other => deleted[i + 1..].has(other.place)) {
      expect not entry.members.has(place) or leads_to(place, entry, first)
    }
  }
}

fn expect_true_words(message: Str, forward: Way, back: Way) {
  adds = back.start.any(entry => back.is_missing(entry))
  deletes = forward.start.any(entry => forward.is_missing(entry))
  match (message.contains(" add"), message.contains(" delete")) {
    (true, true) => expect adds or deletes
    (true, false) => expect adds
    (false, true) => expect deletes
    (false, false) => {}
  }
}

fn check_reorganization(seed: u32, is_careful: Bool, follows_renames: Bool) -> Problem? {
  var author = Author { rng: random.new(seed), is_careful }
  (before, after) = author.draw_files()
  check_files(before, after, edit author, follows_renames)
}

// Returns the problem if the files were refused. A copy that's only refused for naming a leaver is
// tidied, and tried again.
fn check_files(
  before: [Entry],
  after: [Entry],
  edit author: Author,
  follows_renames: Bool,
) -> Problem? {
  forward = Way { start: before, end: after }
  back = Way { start: after, end: before }
  original =
    file_of(before, edit author.rng, place => follows_renames and forward.new_place(place) != place)
  edited =
    file_of(after, edit author.rng, place => follows_renames and back.new_place(place) != place)

  has_fault = faults.is_unsafe(forward, true) or faults.is_unsafe(back, follows_renames)
  tidied = faults.tidied_end(forward)
  deleting_first = Options { follows_renames, deletions_first: true }
  files = ldif.compare_with(original, edited, Options { follows_renames }) catch refusal {
    expect ldif.compare_with(original, edited, deleting_first) fails refusal
    expect_true_words(refusal.message(), forward, back)
    if refusal.problem == :names_leaver {
      expect not has_fault and tidied != after
      return check_files(before, tidied, edit author, follows_renames)
    }

    expect not author.is_careful and has_fault == (refusal.problem != :lost_id)
    expect has_fault or (tidied == after and faults.loses_id(forward, follows_renames))
    return refusal.problem
  }

  expect_made_and_undone(forward, back, files, follows_renames)
  expect not has_fault and tidied == after and not faults.loses_id(forward, follows_renames)

  reordered = ldif.compare_with(original, edited, deleting_first)
  expect_made_and_undone(forward, back, reordered, follows_renames)
  expect_deletions_first(forward, reordered, files)
  none
}

test "a careful reorganization is made, and undone from any point" (
  seed: u32,
  follows_renames: Bool,
) {
  _ = check_reorganization(seed, true, follows_renames)
}

test "a careless one is refused, or else is made and undone" (seed: u32, follows_renames: Bool) {
  _ = check_reorganization(seed, false, follows_renames)
}

test "most careless ones are accepted, and some are refused for each reason" {
  problems = List.filled_by(1000, seed => check_reorganization(u32(seed), false, seed % 2 == 0))
  expect problems.count(problem => problem is none) > 500
  for problem in [
    Problem.name_taken,
    :left_at_old_name,
    :early_reference,
    :no_naming_value,
    :split_naming,
    :ancestor_added,
    :ancestor_deleted,
    :missing_parent,
  ] {
    expect problems.has(problem)
  }
}

// Returns the number of leavers that had to wait.
fn check_closures(seed: u32, follows_renames: Bool) -> Int {
  var author = Author { rng: random.new(seed), is_careful: true }
  (before, after) = author.draw_closures()
  _ = check_files(before, after, edit author, follows_renames)
  waiting_leavers(Way { start: before, end: after }).size
}

test "when units close, a leaver goes first unless it has to wait" (
  seed: u32,
  follows_renames: Bool,
) {
  _ = check_closures(seed, follows_renames)
}

test "in the drawn closures, it's common for none, one or several leavers to wait" {
  counts = List.filled_by(300, seed => min(check_closures(u32(seed), seed % 2 == 0), 3))
  for size in 0..=3 { expect counts.count(count => count == size) >= 20 }
}
