// The steps that turn one directory into another, and their order.

part stages, proofs/stages

import ./comparisons { Comparison }
import ./directories { Directory, is_sorted_by_name }
import ./entries { Entry, same_values }
import ./modifications { Modification, turns }
import ./names { Name }
import ./ordering { Step, has_named_first, has_parents_first, is_sorted_by_key }
import ./outlines { Outline }
import ./renames { Rename, Renames }

pub data ModifiedEntry { name: read Name, modification: Modification }

// The steps run in the order of the first three fields. So a group can name a member that has just
// been added, and has dropped one before it's deleted.
pub type Plan {
  pub readonly arriving: List<Step> = [],
  pub readonly modified: List<ModifiedEntry> = [],
  pub readonly leaving: List<Step> = [],
  // What the steps that are renames do. They arrive in the changes, and leave in the reversal.
  pub readonly renames: List<Rename> = [],
}
  claim have_renames(@arriving, @renames) and have_renames(@leaving, @renames)
  // Parents get their names before their children, and give them up after them.
  claim has_parents_first(@arriving) and has_parents_first(@leaving.reversed())
  // Outside a ring, an entry is added after those that it names, and deleted before them.
  claim has_named_first(@arriving) and has_named_first(@leaving.reversed())
  // No entry is modified twice.
  claim every j in 0..@modified.size {
    every i in 0..j { @modified[i].name.key != @modified[j].name.key }
  }

// `after_renames` is the export as it stands after the renames. A directory only accepts the plan
// if the files have passed `checks.refuse_faults`.
pub fn Plan.between(
  after_renames: Directory,
  edited: Directory,
  renames: Renames,
  take leaver_keys: Set<List<u8>>,
) -> Plan {
  proved require are_missing_keys(leaver_keys, after_renames, edited)

  claim result.turns(after_renames, edited)
  claim result.added_count() == missing_count(edited, after_renames)
  claim result.modified.size == modified_count(after_renames, edited)
  claim result.leaving.size == missing_count(after_renames, edited)
  claim rename_all(result.arriving, renames.list, edited)
  claim every step in result.leaving { step.rename is none }
  claim result.renames.size == renames.list.size
    and every i in 0..renames.list.size { result.renames[i].after == renames.list[i].after }

  // With no renames, the order depends on just what the entries name.
  claim if renames.list.is_empty() {
    every step in result.arriving + result.leaving { step.also_named.is_empty() }
  }

  arriving = ordering.for_adding(arriving_steps(after_renames, edited, renames))
  Plan {
    renames: renames.in_turn(arriving.filter_map(step => step.rename)),
    arriving,
    modified: modified_entries(after_renames, edited),
    leaving: for_deleting(leaving_steps(after_renames, edited, renames, leaver_keys)),
  }
}

pub fn Plan.added_count(self) -> Size { @arriving.count(step => step.rename is none) }

// Returns the plan that undoes this one, step by step from the last to the first.
pub fn Plan.reversed(self) -> Plan {
  claim every before: Directory, after: Directory {
    if @turns(before, after) { result.turns(after, before) }
  }

  Plan {
    arriving: @leaving.reversed(),
    modified: @modified.reversed().map(entry => {
      ModifiedEntry { name: entry.name, modification: entry.modification.reversed() }
    }),
    leaving: @arriving.reversed(),
    renames: @renames.map(rename => rename.reversed()),
  }
}

fn for_deleting(take steps: List<Step>) -> List<Step> {
  proved require is_sorted_by_key(steps)

  claim (every step in result { steps.has(step) }) and (every step in steps { result.has(step) })
  claim has_parents_first(result.reversed()) and has_named_first(result.reversed())
  claim result.size == steps.size

  ordering.for_adding(steps).reversed()
}

// Takes plans that run one after another, and returns those that undo them.
pub fn reversal_of(plans: [Plan]) -> List<Plan> {
  claim result == plans.reversed().map(plan => plan.reversed())

  List.filled_by(plans.size, i => plans[plans.size - 1 - i].reversed())
}

// Returns a step for each entry of the copy that's new, or has a rename of its own.
fn arriving_steps(after_renames: Directory, edited: Directory, renames: Renames) -> List<Step> {
  from edited

  claim cover_missing(result, edited, after_renames) and is_sorted_by_key(result)
  claim rename_all(result, renames.list, edited)
  claim every step in result { step.also_named.is_empty() or not renames.list.is_empty() }
  claim result.count(step => step.rename is none) == missing_count(edited, after_renames)

  positions = positions_by_new_key(renames.list)
  new_names = Outline.of(positions.keys().sorted())
  var steps = List<Step>()
  is_missing = edited.missing_from(after_renames)
  for i, entry in edited.entries {
    if is_missing[i] {
      steps.push(Step { entry, also_named: units_named_by(entry, new_names) })
    } else if positions.get(entry.name.key) is some(at) {
      steps.push(Step { entry, rename: at })
    }
  }

  steps
}

fn positions_by_new_key(renames: [Rename]) -> Map<List<u8>, Int> {
  claim every key, at in result { 0 <= at < renames.size and renames[at].after.name.key == key }
  claim every rename in renames { result.has(rename.after.name.key) }

  var positions = Map<List<u8>, Int>()
  for at, rename in renames { positions[rename.after.name.key] = at }
  positions
}

// An entry that goes along with a unit gets its new name when the unit does.
fn units_named_by(entry: Entry, new_names: Outline) -> List<List<u8>> {
  claim result.is_empty() or not new_names.keys.is_empty()

  if new_names.keys.is_empty() { return [] }
  entry.named_keys().filter_map(key => copy new_names.keys[try new_names.nearest(key)])
}

// Returns a step for each entry that the copy lacks.
fn leaving_steps(
  after_renames: Directory,
  edited: Directory,
  renames: Renames,
  leaver_keys: Set<List<u8>>,
) -> List<Step> {
  from after_renames
  proved require are_missing_keys(leaver_keys, after_renames, edited)

  claim cover_missing(result, after_renames, edited) and is_sorted_by_key(result)
  claim every step in result { step.rename is none }
  claim every step in result { step.also_named.is_empty() or not renames.list.is_empty() }
  claim result.size == missing_count(after_renames, edited)

  var steps = List<Step>()
  for entry in after_renames.entries {
    if leaver_keys.has(entry.name.key) {
      steps.push(Step { entry, also_named: new_keys_named_by(entry, renames) })
    }
  }

  steps
}

// A reference that hasn't been rewritten still counts as naming its entry.
fn new_keys_named_by(entry: Entry, renames: Renames) -> List<List<u8>> {
  claim result.is_empty() or not renames.list.is_empty()

  if renames.list.is_empty() { return [] }
  entry.fields.filter_map(field => renames.new_name(try field.reference()).key)
}

fn modified_entries(original: Directory, edited: Directory) -> List<ModifiedEntry> {
  from original

  claim are_all_modified(result, original, edited)
  claim result.size == modified_count(original, edited)
  claim every j in 0..result.size {
    every i in 0..j { result[i].name.key != result[j].name.key }
  }

  original.entries.filter_map(before => {
    after = try edited.find(before.name.key)
    ModifiedEntry {
      name: before.name,
      modification: try Modification.between(before.fields, after.fields),
    }
  })
}

// Whether the keys pick out just the directory's entries that the other lacks.
pub spec fn are_missing_keys(keys: Set<List<u8>>, directory: Directory, other: Directory) -> Bool {
  every entry in directory.entries { keys.has(entry.name.key) == not other.has(entry.name) }
}

spec fn have_renames(steps: [Step], renames: [Rename]) -> Bool {
  every step in steps {
    if step.rename is some(at) { 0 <= at < renames.size }
  }
}

// Whether each entry that a rename leads to has a step, and each step has its own entry's rename.
spec fn rename_all(steps: [Step], renames: [Rename], edited: Directory) -> Bool {
  (every step in steps {
    if step.rename is some(at) {
      0 <= at < renames.size and renames[at].after.name.key == step.entry.name.key
    }
  })
    and (every entry in edited.entries {
      if any rename in renames { rename.after.name.key == entry.name.key } {
        any step in steps { step.entry == entry }
      }
    })
}

// Whether the plan's other steps are exactly those that make `after` out of `before`.
pub spec fn Plan.turns(self, before: Directory, after: Directory) -> Bool {
  cover_missing(@arriving, after, before)
    and are_all_modified(@modified, before, after)
    and cover_missing(@leaving, before, after)
}

// The number of the directory's entries that the other lacks.
pub spec fn missing_count(directory: Directory, other: Directory) -> Int {
  directory.entries.count(entry => not other.has(entry.name))
}

// The number of entries that are in both directories, with different values.
pub spec fn modified_count(before: Directory, after: Directory) -> Int {
  before.entries.count(entry => is_edited_in(after, entry))
}

spec fn is_edited_in(directory: Directory, entry: Entry) -> Bool {
  any other in directory.entries {
    other.name.key == entry.name.key and not same_values(entry.fields, other.fields)
  }
}

// Whether the steps that aren't renames have just the directory's entries that the other lacks.
spec fn cover_missing(steps: [Step], directory: Directory, other: Directory) -> Bool {
  (every step in steps {
    directory.entries.has(step.entry) and (step.rename is none) == not other.has(step.entry.name)
  })
    and (every entry in directory.entries {
      other.has(entry.name) or any step in steps { step.entry == entry }
    })
}

// Whether these are the entries whose values differ, each with a modification that mends it.
spec fn are_all_modified(modified: [ModifiedEntry], before: Directory, after: Directory) -> Bool {
  (every step in modified { before.has(step.name) and after.has(step.name) })
    and (every a in before.entries {
      every b in after.entries {
        if a.name.key == b.name.key { is_modified_rightly(modified, a, b) }
      }
    })
}

spec fn is_modified_rightly(modified: [ModifiedEntry], a: Entry, b: Entry) -> Bool {
  (any step in modified { step.name.key == a.name.key }) != same_values(a.fields, b.fields)
    and (every step in modified {
      if step.name.key == a.name.key {
        turns(a.fields, step.modification.removed, step.modification.added, b.fields)
          and turns(b.fields, step.modification.added, step.modification.removed, a.fields)
      }
    })
}
