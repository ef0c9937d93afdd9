// Refuses a pair of files that can each be read, but have no safe plan.

import ./directories { Directory }
import ./entries { Entry, mixed_binary_keys }
import ./modifications { differ_in }
import ./outlines { subtrees_are_contiguous }
import ./plans { missing_count }
import ./refusals { File, Problem, Refusal }

pub fn refuse_unsafe(original: Directory, edited: Directory) fails Refusal {
  claim fails == has_no_plan(original, edited)
  claim if fails refusal {
    original.is_blamed_by(refusal) or edited.is_blamed_by(refusal)
  }

  refuse_unclear_ids(original)
  refuse_unclear_ids(edited)

  added = entries_missing_from(original, edited)
  deleted = entries_missing_from(edited, original)
  refuse_only_ids(original, edited)
  refuse_only_ids(edited, original)

  // This comes early, since a stray space in a parent's name also leaves its children as orphans.
  refuse_respaced_names(added, deleted, edited.file)
  refuse_hidden_passwords(original, edited)
  refuse_partial_subtrees(deleted, edited, original, :ancestor_deleted)
  refuse_partial_subtrees(added, original, edited, :ancestor_added)
  refuse_mixed_binary(original, edited)
  refuse_mixed_binary(edited, original)
}

// Returns the entries of `wanted` that `present` lacks.
fn entries_missing_from(present: Directory, wanted: Directory) -> List<read Entry> {
  from wanted

  claim are_all_missing(result, present, wanted) and are_sorted(result)
  claim result.size == missing_count(present, wanted)

  var missing = List<read Entry>()
  for entry in wanted.entries {
    if present.find(entry.name) is none { missing.push(entry) }
  }

  missing
}

// Blames the first entry in the file that's at fault.
fn refuse_first(directory: Directory, problem: Problem, is_at_fault: pure fn(Entry) -> Bool)
    fails Refusal {
  claim fails == any entry in directory.entries { is_at_fault(entry) }
  claim if fails refusal { directory.is_blamed_by(refusal) }

  lines = directory.entries.filter_map(entry => if is_at_fault(entry) { entry.line } else { none })
  if lines.min() is some(line) { fail Refusal { file: directory.file, line, problem } }
}

fn refuse_unclear_ids(directory: Directory) fails Refusal {
  claim fails == has_unclear_id(directory)
  claim if fails refusal { directory.is_blamed_by(refusal) }

  var seen = Set<[u8]>()
  for at in directory.entries.sorted_indexes((a, b) => a.line < b.line) {
    entry = directory.entries[at]
    id = entry.id() else continue
    if entry.has_two_ids() or not seen.add(id) {
      problem = if entry.has_two_ids() { Problem.two_ids } else { :duplicate_id }
      fail Refusal { file: directory.file, line: entry.line, problem }
    }
  }
}

// One of the two plans would add such an entry with no attributes.
fn refuse_only_ids(directory: Directory, other: Directory) fails Refusal {
  refuse_first(directory, :only_ids, entry => {
    entry.fields.is_empty() and other.find(entry.name) is none
  })
}

// A directory takes two names that differ only in spacing for one. It would refuse to add the new
// one, and might then delete the entry.
fn refuse_respaced_names(added: [read Entry], deleted: [read Entry], file: File) fails Refusal {
  claim fails == any entry in added {
    any other in deleted {
      entry.name.key_without_spacing() == other.name.key_without_spacing()
    }
  }

  claim if fails refusal {
    refusal.file == file and any entry in added { entry.line == refusal.line }
  }

  if added.is_empty() or deleted.is_empty() { return }

  keys = Set.of(deleted.map(entry => entry.name.key_without_spacing()))
  respaced = added.filter(entry => keys.has(entry.name.key_without_spacing()))
  if respaced.map(entry => entry.line).min() is some(line) {
    fail Refusal { file, line, problem: :respaced_name }
  }
}

// If the export hides an entry's password, adding another would leave the old one working, and
// replacing it would lose a value that the reversal can't restore.
fn refuse_hidden_passwords(original: Directory, edited: Directory) fails Refusal {
  claim fails == adds_first_password(original, edited)
  claim if fails refusal { edited.is_blamed_by(refusal) }

  refuse_first(edited, :hidden_password, after => {
    after.has_password() and original.find(after.name) is some(before) and not before.has_password()
  })
}

// One of the two plans will delete the missing entries, and a directory only deletes an entry with
// nothing under it. So this fails with `problem` if `present` has a descendant of one, and also if
// a descendant is in neither file.
fn refuse_partial_subtrees(
  missing: [read Entry],
  present: Directory,
  wanted: Directory,
  problem: Problem,
) fails Refusal {
  proved require are_all_missing(missing, present, wanted), are_sorted(missing)

  claim fails == (leaves_orphan(wanted, present) or skips_level(wanted, present))
  claim if fails refusal {
    present.is_blamed_by(refusal) or wanted.is_blamed_by(refusal)
  }

  for entry in missing {
    if present.first_in_subtree(entry.name) is some(first) {
      fail Refusal { file: present.file, line: first.line, problem }
    }
  }

  refuse_skipped_levels(missing, wanted)
}

// Fails if an entry is under another of these, and the directory lacks its parent.
fn refuse_skipped_levels(subtrees: [read Entry], directory: Directory) fails Refusal {
  proved require are_sorted(subtrees)

  claim fails == any lower in subtrees {
    not directory.has_parent_of(lower.name)
      and any upper in subtrees { upper.name.is_above(lower.name) }
  }

  claim if fails refusal {
    refusal.file == directory.file and any entry in subtrees { entry.line == refusal.line }
  }

  var top = 0  // Where the latest subtree begins.
  for i, entry in subtrees {
    // After the first pass, the top is an entry that has been seen.
    invariant 0 <= top <= i and (top < i or i == 0)

    // Of the subtrees so far, only the latest can have more entries to come.
    invariant every k in 0..i {
      every j in i..subtrees.size {
        if subtrees[k].name.is_above(subtrees[j].name) {
          subtrees[top].name.is_above(subtrees[j].name)
        }
      }
    }

    if not subtrees[top].name.is_above(entry.name) {
      prove every j in i..subtrees.size {
        top == i or not subtrees[top].name.is_above(subtrees[j].name)
      } by {
        subtrees_are_contiguous(subtrees[top].name.key, entry.name.key, subtrees[j].name.key)
      }

      top = i
    } else if not directory.has_parent_of(entry.name) {
      fail Refusal { file: directory.file, line: entry.line, problem: :missing_parent }
    }
  }
}

// `photo` and `photo;binary` are one attribute by RFC 4522, but two on some servers. If an entry
// has both, no change to either is right for every server, and replacing one may wipe out the
// other.
fn refuse_mixed_binary(directory: Directory, other: Directory) fails Refusal {
  claim fails == changes_mixed_binary(directory, other)
  claim if fails refusal { directory.is_blamed_by(refusal) }

  for entry in directory.entries {
    mixed = mixed_binary_keys(entry.fields)
    if mixed.is_empty() { continue }
    if other.find(entry.name) is some(version) and differ_in(mixed, entry.fields, version.fields) {
      fail Refusal { file: directory.file, line: entry.line, problem: :mixed_binary }
    }
  }
}

// Whether the changes or their reversal would have to do something that isn't safe.
pub spec fn has_no_plan(original: Directory, edited: Directory) -> Bool {
  has_unclear_id(original)
    or has_unclear_id(edited)
    or deletes_only_ids(original, edited)
    or deletes_only_ids(edited, original)
    or respaces_name(original, edited)
    or adds_first_password(original, edited)
    or leaves_orphan(original, edited)
    or leaves_orphan(edited, original)
    or skips_level(original, edited)
    or skips_level(edited, original)
    or changes_mixed_binary(original, edited)
    or changes_mixed_binary(edited, original)
}

spec fn has_unclear_id(directory: Directory) -> Bool {
  not directory.has_distinct_ids() or any entry in directory.entries { entry.has_two_ids() }
}

spec fn deletes_only_ids(before: Directory, after: Directory) -> Bool {
  any entry in before.entries { entry.fields.is_empty() and not after.has(entry.name) }
}

// Whether going from `before` to `after` deletes a name, and adds it with other spacing.
spec fn respaces_name(before: Directory, after: Directory) -> Bool {
  any a in before.entries {
    any b in after.entries {
      not after.has(a.name)
        and not before.has(b.name)
        and a.name.key_without_spacing() == b.name.key_without_spacing()
    }
  }
}

// Whether it gives a password to an entry that `before` shows with none.
spec fn adds_first_password(before: Directory, after: Directory) -> Bool {
  any a in before.entries {
    any b in after.entries {
      a.name.key == b.name.key and b.has_password() and not a.has_password()
    }
  }
}

// Whether it changes an attribute that `before` has both with and without `;binary`.
spec fn changes_mixed_binary(before: Directory, after: Directory) -> Bool {
  any a in before.entries {
    any b in after.entries {
      a.name.key == b.name.key and differ_in(mixed_binary_keys(a.fields), a.fields, b.fields)
    }
  }
}

// Whether going from `before` to `after` deletes an entry from above one that's still there.
spec fn leaves_orphan(before: Directory, after: Directory) -> Bool {
  any entry in before.entries {
    not after.has(entry.name) and after.has_descendant_of(entry.name)
  }
}

// Whether it deletes an entry from above one that `before` leaves out, though it has its child.
spec fn skips_level(before: Directory, after: Directory) -> Bool {
  any lower in before.entries {
    not before.has_parent_of(lower.name) and any upper in before.entries {
      not after.has(upper.name) and upper.name.is_above(lower.name)
    }
  }
}

spec fn are_sorted(entries: [read Entry]) -> Bool {
  every j in 0..entries.size {
    every i in 0..j { entries[i].name.key.less(entries[j].name.key) }
  }
}

// Whether these are the entries of `wanted` that `present` lacks, with all of their values.
spec fn are_all_missing(missing: [read Entry], present: Directory, wanted: Directory) -> Bool {
  (every entry in missing { wanted.entries.has(entry) and not present.has(entry.name) })
    and (every entry in wanted.entries {
      present.has(entry.name) or any other in missing { other == entry }
    })
}
