// Draws a directory and reorganizes it, with or without mistakes. The files have to be refused just
// if a plain reading of the rules says so, and otherwise have to work on the model of a server.

import random { Rng }
import /ldif { Options }
import /refusals { Problem }
import ./records { of_type, places_of, records_of }
import ./reorganizing/authors { Author }
import ./reorganizing/faults { Fault, first_fault, tidied_end }
import ./reorganizing/files { contents_of, first_contents, start_file }
import ./reorganizing/waiting { waiting_leavers }
import ./reorganizing/ways { Way, has, leads_to }
import ./server

fn expect_made_and_undone(forward: Way, files: ldif.ChangeFiles, follows_renames: Bool) {
  back = forward.back()
  added = back.start.filter(entry => back.is_missing(entry))
  changes = records_of(files.changes)
  undo = records_of(files.undo)
  expect files.added == added.size and undo.size == changes.size
  expect files.deleted == forward.start.count(entry => forward.is_missing(entry))
  expect files.renamed == forward.start.count(entry => forward.is_renamed(entry))
  expect files.modified == changes.size - files.added - files.deleted - files.renamed

  first = first_contents(forward, follows_renames)
  var directory = copy first
  for i, record in changes {
    place = server.apply_record(edit directory, record, follows_renames)
    if added.first_where(entry => entry.place == place) is some(entry) {
      for member in entry.members.filter(member => has(back.start, member)) {
        expect directory.has(member) or leads_to(member, entry, added)
      }
    }

    var restored = copy directory
    for opposite in undo.last_items(i + 1) {
      _ = server.apply_record(edit restored, opposite, follows_renames)
    }

    expect restored == first
  }

  directory.retain((_, values) => not values.is_empty())
  expect directory == contents_of(back, follows_renames)
}

// `usual` has the files that are written without the option.
fn expect_deletions_first(forward: Way, files: ldif.ChangeFiles, usual: ldif.ChangeFiles) {
  waiting = waiting_leavers(forward)
  first = forward.start.filter(entry => {
    forward.is_missing(entry) and not waiting.has(forward.new_place(entry.place))
  })

  changes = records_of(files.changes)
  usual_changes = records_of(usual.changes)
  arrivals = of_type(usual_changes, "add modrdn")
  late = of_type(usual_changes, "delete").filter(record => waiting.has(record.place()))
  late_start = first.size + arrivals.size
  late_end = late_start + late.size
  expect changes[..first.size].all(record => record.change_type == "delete")
  expect changes[first.size..late_start] == arrivals
  expect changes[late_start..late_end].sorted_by(record => record.text[..])
    == late.sorted_by(record => record.text[..])
  expect changes[late_end..] == of_type(usual_changes, "modify")

  deleted = places_of(changes[..first.size])
  expect deleted.sorted() == first.map(entry => entry.place).sorted()
  for i, place in deleted {
    for entry in first.filter(other => deleted[i + 1..].has(other.place)) {
      expect not entry.members.has(place) or leads_to(place, entry, first)
    }
  }
}

fn expect_true_words(message: Str, forward: Way) {
  back = forward.back()
  adds = back.start.any(entry => back.is_missing(entry))
  deletes = forward.start.any(entry => forward.is_missing(entry))
  match (message.contains(" add"), message.contains(" delete")) {
    (true, true) => expect adds or deletes
    (true, false) => expect adds
    (false, true) => expect deletes
    (false, false) => {}
  }
}

// Returns the problem if the files were refused.
fn check_files(forward: Way, follows_renames: Bool, edit rng: Rng) -> Problem? {
  original = start_file(forward, follows_renames, edit rng)
  edited = start_file(forward.back(), follows_renames, edit rng)
  fault = first_fault(forward, follows_renames)
  deleting_first = Options { follows_renames, deletions_first: true }
  files = ldif.compare_with(original, edited, Options { follows_renames }) catch refusal {
    expect fault == Fault.of(refusal.problem)
    expect ldif.compare_with(original, edited, deleting_first) fails refusal
    expect_true_words(refusal.message(), forward)
    return refusal.problem
  }

  expect fault is none
  expect_made_and_undone(forward, files, follows_renames)

  reordered = ldif.compare_with(original, edited, deleting_first)
  expect_made_and_undone(forward, reordered, follows_renames)
  expect_deletions_first(forward, reordered, files)
  none
}

// Even a careful author leaves a leaver in her groups, so a copy that's refused for that is tidied,
// and tried again.
fn check_work_of(edit author: Author, drawn: Way, follows_renames: Bool) -> Problem? {
  var problem = check_files(drawn, follows_renames, edit author.rng)
  if problem == :names_leaver {
    tidied = tidied_end(drawn)
    problem = check_files(Way { ..drawn, end: tidied }, follows_renames, edit author.rng)
  }

  expect problem is none or not author.is_careful
  problem
}

fn check_reorganization(seed: u32, is_careful: Bool, follows_renames: Bool) -> Problem? {
  var author = Author { rng: random.new(seed), is_careful }
  (before, after) = author.draw_files()
  check_work_of(edit author, Way { start: before, end: after }, follows_renames)
}

test "a careful reorganization is made, and undone from any point" (
  seed: u32,
  follows_renames: Bool,
) {
  _ = check_reorganization(seed, true, follows_renames)
}

test "a careless one is refused, or else is made and undone" (seed: u32, follows_renames: Bool) {
  _ = check_reorganization(seed, false, follows_renames)
}

test "most careless ones are accepted, and some are refused for each reason" {
  problems = List.filled_by(1000, seed => check_reorganization(u32(seed), false, seed % 2 == 0))
  expect problems.count(problem => problem is none) > 500
  for problem in [
    Problem.name_taken,
    :left_at_old_name,
    :early_reference,
    :no_naming_value,
    :split_naming,
    :ancestor_added,
    :ancestor_deleted,
    :missing_parent,
  ] {
    expect problems.has(problem)
  }
}

// Returns the number of leavers that had to wait.
fn check_closures(seed: u32, follows_renames: Bool) -> Int {
  var author = Author { rng: random.new(seed), is_careful: true }
  (before, after) = author.draw_closures()
  drawn = Way { start: before, end: after }
  _ = check_work_of(edit author, drawn, follows_renames)
  waiting_leavers(drawn).size
}

test "when units close, a leaver goes first unless it has to wait" (
  seed: u32,
  follows_renames: Bool,
) {
  _ = check_closures(seed, follows_renames)
}

test "in the drawn closures, it's common for none, one or several leavers to wait" {
  counts = List.filled_by(300, seed => min(check_closures(u32(seed), seed % 2 == 0), 3))
  for size in 0..=3 { expect counts.count(count => count == size) >= 20 }
}
