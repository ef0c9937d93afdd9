// Compares an LDIF export of a directory with an edited copy, and writes a change file and the file
// that undoes it.

must not panic

part proofs/ldif

import ./attributes { Dialect }
import ./checks
import ./checks/slips
import ./comparisons { Comparison, Side }
import ./directories { Directory }
import ./layout
import ./lines
import ./names { Name }
import ./plans { Plan, Stages }
import ./refusals { Refusal }
import ./writing

pub data ChangeFiles {
  // The LDIF that turns the export into the edited copy.
  changes: List<u8>,
  // The LDIF that turns it back, once all of the changes have been applied.
  undo: List<u8>,
  // The numbers of entries that the changes add, modify and delete.
  added: Size,
  modified: Size,
  deleted: Size,
  // The number of records that rename or move an entry. Those under it go along, and don't count.
  renamed: Size,
}

pub data Options {
  // Whether the directory rewrites references when it renames an entry.
  follows_renames: Bool = false,
  // Whether the deletions come first, so that other entries can take a leaver's unique values.
  deletions_first: Bool = false,
}

// Compares the contents of an export with those of an edited copy. An entry that the copy leaves
// out is deleted. It keeps no state, so several threads may call it at once.
export fn compare(original: [u8], edited: [u8]) -> ChangeFiles fails Refusal {
  claim terminates
  claim if compare_with(original, edited, Options {}) returns files { succeeds and result == files }
  claim if compare_with(original, edited, Options {}) fails refusal { fails refusal }

  compare_with(original, edited, Options {})
}

export fn compare_with(original: [u8], edited: [u8], options: Options) -> ChangeFiles
    fails Refusal {
  // These name each step from the two files to the answer, for the claims below.
  spec comparison = Comparison.read(original, edited, options.follows_renames)
  spec forward = comparison.forward
  spec after_renames = forward.applied_to(comparison.original, comparison.edited)
  spec plan = Plan.between(after_renames, comparison.edited, forward, comparison.leaver_keys)
  spec stages = Stages.of(plan, comparison.leavers(), forward)

  claim terminates

  // A refusal gives a line that its file has.
  claim if fails refusal {
    lines.is_line_of(if refusal.file == :original { original } else { edited }, refusal.line)
  }

  // No changes come of a file that stops inside a line, or of a copy with no bytes.
  claim if succeeds {
    (original.is_empty() or original.last() == '\n') and edited.last() == '\n'
  }

  // A file that can't be read is refused, for the reader's reason.
  claim if Directory.read(:original, original) fails refusal { fails refusal }
  claim if Directory.read(:original, original) returns first
      and Directory.read(:edited, edited, first.dialect) fails refusal {
    fails refusal
  }

  // Two that can are only refused for one of these faults.
  claim if comparison succeeds {
    fails
      == (checks.has_fault(comparison)
        or forward.merge_entries_of(comparison.original)
        or checks.has_fault_after_renames(
          Side.after_renames(comparison.edited, after_renames),
          comparison.back,
        ))
  }

  // The plan makes the copy, its opposite restores the export, and the counts are exact.
  claim if succeeds {
    plan.turns(after_renames, comparison.edited)
      and plan.reversed().turns(comparison.edited, after_renames)
      and result.added == plans.missing_count(comparison.edited, after_renames)
      and result.modified == plans.modified_count(after_renames, comparison.edited)
      and result.deleted == plans.missing_count(after_renames, comparison.edited)
      and result.renamed == plan.arriving.size - result.added
  }

  // The two files hold just those plans.
  claim if succeeds and not options.deletions_first {
    are_files_of(result, [plan], comparison.original.dialect)
  }

  // With deletions first, they hold the plan's stages. The same entries are deleted, and none while
  // another is under it. None waits, unless an entry moves out from under a leaver.
  claim if succeeds and options.deletions_first {
    are_files_of(result, stages.in_turn(), comparison.original.dialect)
      and stages.split(plan)
      and stages.delete_each_leaver(comparison)
      and stages.delete_whole_subtrees(comparison.original)
      and stages.keep_prerequisites(plan)
      and stages.only_wait_for_moves(comparison)
  } by {
    plans.stages_delete_the_leavers(stages, plan, comparison.leavers(), comparison, after_renames)
  }

  // No account is made anew or passes to someone else, and no group is left naming a leaver.
  claim if succeeds { keeps_entries_with_ids(plan, comparison) } by {
    no_account_is_made_anew(plan, comparison, after_renames)
  }

  claim if succeeds { modifies_by_id(plan, comparison) } by {
    no_account_is_taken_over(plan, comparison, after_renames)
  }

  claim if succeeds { names_no_leaver(comparison) } by { no_leaver_is_named(comparison) }

  files_for(Comparison.read(original, edited, options.follows_renames), options.deletions_first)
}

fn files_for(take comparison: Comparison, deletions_first: Bool) -> ChangeFiles fails Refusal {
  proved require comparison.knows_leavers()

  checks.refuse_faults(comparison)

  // The renames are made in place, and an entry that's deleted first has to be as it was exported.
  exported_leavers = if deletions_first { some(comparison.leavers()) } else { none }
  Comparison { original, edited, forward, back, leaver_keys } = take comparison
  after_renames = forward.applied_to(original, edited)
  checks.refuse_faults_after_renames(Side.after_renames(edited, after_renames), back)
  plan = Plan.between(after_renames, edited, forward, leaver_keys)

  added = plan.added_count()
  modified = plan.modified.size
  deleted = plan.leaving.size
  renamed = plan.arriving.size - added
  in_turn = match exported_leavers {
    some(leavers) => Stages.of(plan, leavers, forward).in_turn()
    none => [plan]
  }

  ChangeFiles {
    changes: writing.change_file(in_turn, edited.dialect),
    undo: writing.change_file(plans.reversal_of(in_turn), edited.dialect),
    added,
    modified,
    deleted,
    renamed,
  }
}

// Whether the changes have these plans in turn, and the reversal has their opposites, last first.
spec fn are_files_of(files: ChangeFiles, in_turn: [Plan], dialect: Dialect) -> Bool {
  files.changes == layout.file_bytes(in_turn, dialect)
    and files.undo == layout.file_bytes(in_turn.reversed().map(plan => plan.reversed()), dialect)
}

// Whether no entry whose ID is in both files is added or deleted.
spec fn keeps_entries_with_ids(plan: Plan, comparison: Comparison) -> Bool {
  (every step in plan.arriving {
    step.rename is not none or not comparison.original.has_id_of(step.entry)
  }) and (every step in plan.leaving { not comparison.edited.has_id_of(step.entry) })
}

// Whether each entry with an ID is only modified to match one that has the same ID.
spec fn modifies_by_id(plan: Plan, comparison: Comparison) -> Bool {
  every step in plan.modified {
    every entry in comparison.original.entries {
      if entry.id() is not none and comparison.forward.new_key(entry.name.key) == step.name.key {
        any other in comparison.edited.entries {
          other.name.key == step.name.key and other.id() == entry.id()
        }
      }
    }
  }
}

// Whether no entry in the copy names one that's deleted.
spec fn names_no_leaver(comparison: Comparison) -> Bool {
  every leaver in comparison.original.entries {
    if comparison.is_leaver(leaver) {
      key = comparison.forward.new_key(leaver.name.key)
      every entry in comparison.edited.entries { not entry.named_keys().has(key) }
    }
  }
}

// Says whether two distinguished names are of the same entry. Returns none if either is malformed,
// or isn't UTF-8. It takes bytes because a Str that isn't UTF-8 would abort a caller in C.
export fn same_name(a: [u8], b: [u8]) -> Bool? {
  claim terminates

  (try Name.parse(try a.utf8())).key == (try Name.parse(try b.utf8())).key
}
