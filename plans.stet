// The steps that turn one directory into another, and their order.

import ./directories { Directory }
import ./entries { Entry, same_values }
import ./modifications { Modification, turns }
import ./names { Name }
import ./ordering { Step, has_named_first, has_parents_first }

pub data ModifiedEntry { name: read Name, modification: Modification }

// The steps run in the order of these fields. So a group can name a member that has just been
// added, and has dropped one before it's deleted.
pub type Plan {
  pub readonly arriving: List<Step>,
  pub readonly modified: List<ModifiedEntry>,
  pub readonly leaving: List<Step>,
}
  // Parents get their names before their children, and give them up after them.
  claim has_parents_first(@arriving) and has_parents_first(@leaving.reversed())
  // Outside a ring, an entry is added after those that it names, and deleted before them.
  claim has_named_first(@arriving) and has_named_first(@leaving.reversed())
  // No entry is modified twice.
  claim every j in 0..@modified.size {
    every i in 0..j { @modified[i].name.key != @modified[j].name.key }
  }

// A directory only accepts the plan if the files have passed `checks.refuse_unsafe`.
pub fn Plan.between(original: Directory, edited: Directory) -> Plan {
  claim result.turns(original, edited)
  claim result.arriving.size == missing_count(original, edited)
  claim result.modified.size == modified_count(original, edited)
  claim result.leaving.size == missing_count(edited, original)

  added = entries_missing_from(original, edited)
  deleted = entries_missing_from(edited, original)
  Plan {
    arriving: ordering.for_adding(added.map(entry => Step { entry, named: entry.named_keys() })),
    modified: modified_entries(original, edited),
    leaving: ordering.for_adding(deleted.map(entry => Step { entry, named: entry.named_keys() }))
      .reversed(),
  }
}

// Returns the plan that undoes this one, step by step from the last to the first.
pub fn Plan.reversed(self) -> Plan {
  claim every before: Directory, after: Directory {
    if @turns(before, after) { result.turns(after, before) }
  }

  Plan {
    arriving: @leaving.reversed(),
    modified: @modified.reversed().map(entry => {
      ModifiedEntry { name: entry.name, modification: entry.modification.reversed() }
    }),
    leaving: @arriving.reversed(),
  }
}

// Returns the entries of `wanted` that `present` lacks.
pub fn entries_missing_from(present: Directory, wanted: Directory) -> List<read Entry> {
  from wanted

  claim are_all_missing(result, present, wanted) and are_sorted(result)
  claim result.size == missing_count(present, wanted)

  var missing = List<read Entry>()
  for entry in wanted.entries {
    if present.find(entry.name) is none { missing.push(entry) }
  }

  missing
}

fn modified_entries(original: Directory, edited: Directory) -> List<ModifiedEntry> {
  from original

  claim are_all_modified(result, original, edited)
  claim result.size == modified_count(original, edited)
  claim every j in 0..result.size {
    every i in 0..j { result[i].name.key != result[j].name.key }
  }

  original.entries.filter_map(before => {
    after = try edited.find(before.name)
    ModifiedEntry {
      name: before.name,
      modification: try Modification.between(before.fields, after.fields),
    }
  })
}

// Whether the plan's steps are exactly those that make `after` out of `before`.
pub spec fn Plan.turns(self, before: Directory, after: Directory) -> Bool {
  are_all_missing(@arriving.map(step => step.entry), before, after)
    and are_all_modified(@modified, before, after)
    and are_all_missing(@leaving.map(step => step.entry), after, before)
}

// The number of entries of `wanted` that `present` lacks.
pub spec fn missing_count(present: Directory, wanted: Directory) -> Int {
  wanted.entries.count(entry => not present.has(entry.name))
}

// The number of entries that are in both directories, with different values.
pub spec fn modified_count(before: Directory, after: Directory) -> Int {
  before.entries.count(entry => is_edited_in(after, entry))
}

spec fn is_edited_in(directory: Directory, entry: Entry) -> Bool {
  any other in directory.entries {
    other.name.key == entry.name.key and not same_values(entry.fields, other.fields)
  }
}

// Whether these are the entries of `wanted` that `present` lacks, with all of their values.
pub spec fn are_all_missing(missing: [read Entry], present: Directory, wanted: Directory) -> Bool {
  (every entry in missing { wanted.entries.has(entry) and not present.has(entry.name) })
    and (every entry in wanted.entries {
      present.has(entry.name) or any other in missing { other == entry }
    })
}

// Whether these are the entries whose values differ, each with a modification that mends it.
spec fn are_all_modified(modified: [ModifiedEntry], before: Directory, after: Directory) -> Bool {
  (every step in modified { before.has(step.name) and after.has(step.name) })
    and (every a in before.entries {
      every b in after.entries {
        if a.name.key == b.name.key { is_modified_rightly(modified, a, b) }
      }
    })
}

spec fn is_modified_rightly(modified: [ModifiedEntry], a: Entry, b: Entry) -> Bool {
  (any step in modified { step.name.key == a.name.key }) != same_values(a.fields, b.fields)
    and (every step in modified {
      if step.name.key == a.name.key {
        turns(a.fields, step.modification.removed, step.modification.added, b.fields)
          and turns(b.fields, step.modification.added, step.modification.removed, a.fields)
      }
    })
}

pub spec fn are_sorted(entries: [read Entry]) -> Bool {
  every j in 0..entries.size {
    every i in 0..j { entries[i].name.key.less(entries[j].name.key) }
  }
}
