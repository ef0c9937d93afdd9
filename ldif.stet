// Compares an LDIF export of a directory with an edited copy, and writes a change file and the file
// that undoes it.

must not panic

import ./checks
import ./comparisons { Comparison }
import ./directories { Directory }
import ./layout
import ./lines
import ./names { Name }
import ./plans { Plan, Stages }
import ./refusals { Refusal }
import ./writing

pub data ChangeFiles {
  // The LDIF that turns the export into the edited copy.
  changes: List<u8>,
  // The LDIF that turns it back, once all of the changes have been applied.
  undo: List<u8>,
  // The numbers of entries that the changes add, modify and delete.
  added: Size,
  modified: Size,
  deleted: Size,
  // The number of records that rename or move an entry. Those under it go along, and don't count.
  renamed: Size,
}

pub data Options {
  // Whether the directory rewrites references when it renames an entry.
  follows_renames: Bool = false,
  // Whether the deletions come first, so that other entries can take a leaver's unique values.
  deletions_first: Bool = false,
}

// Compares the contents of an export with those of an edited copy. An entry that the copy leaves
// out is deleted. It keeps no state, so several threads may call it at once.
export fn compare(original: [u8], edited: [u8]) -> ChangeFiles fails Refusal {
  claim terminates
  claim if compare_with(original, edited, Options {}) returns files { succeeds and result == files }
  claim if compare_with(original, edited, Options {}) fails refusal { fails refusal }

  compare_with(original, edited, Options {})
}

export fn compare_with(original: [u8], edited: [u8], options: Options) -> ChangeFiles
    fails Refusal {
  claim terminates

  // A refusal gives a line that its file has.
  claim if fails refusal {
    lines.is_line_of(if refusal.file == :original { original } else { edited }, refusal.line)
  }

  // No changes come of a file that stops inside a line, or of a copy with no bytes.
  claim if succeeds {
    (original.is_empty() or original.last() == '\n') and edited.last() == '\n'
  }

  // A file that can't be read is refused, for the reader's reason.
  claim if Directory.read(:original, original) fails refusal { fails refusal }
  claim if Directory.read(:original, original) returns was
      and Directory.read(:edited, edited, was.dialect) fails refusal {
    fails refusal
  }

  // Two that can are only refused for a slip, or if there's no safe plan. Otherwise the changes are
  // a plan that makes the copy, the reversal is one that restores the export, and the counts are
  // exact.
  claim if Comparison.read(original, edited, options.follows_renames) returns comparison {
    fails
        == (checks.has_fault(comparison)
          or comparison.forward.merge_entries_of(comparison.original))
      and if succeeds
          and comparison.forward.applied_to(comparison.original, comparison.edited) returns moved
          and Plan.between(
            moved, comparison.edited, comparison.forward, comparison.leaver_keys,
          ) returns steps {
            (options.deletions_first
                or (is_change_file(result.changes, steps, moved, comparison.edited)
                  and is_change_file(result.undo, steps.reversed(), comparison.edited, moved)))
              and result.added == plans.missing_count(comparison.edited, moved)
              and result.modified == plans.modified_count(moved, comparison.edited)
              and result.deleted == plans.missing_count(moved, comparison.edited)
              and result.renamed == steps.arriving.size - result.added
          }
  }

  // With deletions first, that plan's steps are in stages. The same entries are deleted, and
  // none while another is under it. None waits, unless an entry moves out from under a leaver.
  claim if succeeds
      and options.deletions_first
      and Comparison.read(original, edited, options.follows_renames) returns comparison
      and comparison.forward.applied_to(comparison.original, comparison.edited) returns moved
      and Plan.between(
        moved, comparison.edited, comparison.forward, comparison.leaver_keys,
      ) returns steps
      and Stages.of(steps, comparison.leavers(), comparison.forward) returns parts {
    parts.split(steps)
      and result.changes == layout.file_bytes(parts.in_turn(), comparison.original.dialect)
      and result.undo == layout.file_bytes(
        parts.in_turn().reversed().map(part => part.reversed()),
        comparison.original.dialect,
      )
      and parts.delete_each_leaver(comparison)
      and parts.delete_whole_subtrees(comparison.original)
      and parts.keep_prerequisites(steps)
      and parts.only_wait_for_moves(comparison)
  }

  // An entry whose ID is in both files is never added or deleted.
  claim if succeeds
      and Comparison.read(original, edited, options.follows_renames) returns comparison
      and comparison.forward.applied_to(comparison.original, comparison.edited) returns moved
      and Plan.between(
        moved, comparison.edited, comparison.forward, comparison.leaver_keys,
      ) returns steps {
    (every step in steps.arriving {
      step.rename is not none or not comparison.original.has_id_of(step.entry)
    }) and (every step in steps.leaving { not comparison.edited.has_id_of(step.entry) })
  }

  // No entry in the copy names one that's deleted, and no account passes to someone without its ID.
  claim if succeeds
      and Comparison.read(original, edited, options.follows_renames) returns comparison
      and comparison.forward.applied_to(comparison.original, comparison.edited) returns moved
      and Plan.between(
        moved, comparison.edited, comparison.forward, comparison.leaver_keys,
      ) returns steps {
    names_no_leaver(comparison) and modifies_by_id(steps, comparison)
  }

  comparison = Comparison.read(original, edited, options.follows_renames)
  checks.refuse_faults(comparison)
  leavers = if options.deletions_first { comparison.leavers() } else { [] }
  spec matched = comparison
  Comparison { original: before, edited: after, forward, leaver_keys, .. } = take comparison
  moved = forward.applied_to(before, after)
  plan = Plan.between(moved, after, forward, leaver_keys)
  added = plan.added_count()
  modified = plan.modified.size
  deleted = plan.leaving.size
  renamed = plan.arriving.size - added
  stages = if options.deletions_first {
    proof plans.stages_delete_the_leavers(
      Stages.of(plan, leavers, forward),
      plan,
      leavers,
      matched,
      moved,
    )
    Stages.of(plan, leavers, forward).in_turn()
  } else {
    [plan]
  }

  ChangeFiles {
    changes: writing.change_file(stages, after.dialect),
    undo: writing.change_file(plans.reversal_of(stages), after.dialect),
    added,
    modified,
    deleted,
    renamed,
  }
}

spec fn is_change_file(file: [u8], plan: Plan, before: Directory, after: Directory) -> Bool {
  file == layout.file_bytes([plan], before.dialect) and plan.turns(before, after)
}

spec fn names_no_leaver(comparison: Comparison) -> Bool {
  every leaver in comparison.original.entries {
    if comparison.is_leaver(leaver) {
      key = comparison.forward.new_key(leaver.name.key)
      every entry in comparison.edited.entries { not entry.named_keys().has(key) }
    }
  }
}

// Whether each entry with an ID is only modified to match one that has the same ID.
spec fn modifies_by_id(plan: Plan, comparison: Comparison) -> Bool {
  every step in plan.modified {
    every entry in comparison.original.entries {
      if entry.id() is not none and comparison.forward.new_key(entry.name.key) == step.name.key {
        any other in comparison.edited.entries {
          other.name.key == step.name.key and other.id() == entry.id()
        }
      }
    }
  }
}

// Says whether two distinguished names are of the same entry. Returns none if either is malformed,
// or isn't UTF-8. It takes bytes because a Str that isn't UTF-8 would abort a caller in C.
export fn same_name(a: [u8], b: [u8]) -> Bool? {
  claim terminates

  (try Name.parse(try a.utf8())).key == (try Name.parse(try b.utf8())).key
}
