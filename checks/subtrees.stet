// Refuses files that add or delete just part of a subtree.

import /comparisons { Side, are_missing_or_renamed }
import /entries { Entry }
import /outlines { Outline, subtrees_are_contiguous }
import /refusals { Problem, Refusal }

// Whether going to the other file deletes an entry from above one that's still there.
pub spec fn leaves_orphan(side: Side) -> Bool {
  any a in side.own.entries {
    side.is_missing(a)
      and any b in side.other.entries { b.name.key.starts_with(side.renames.new_key(a.name.key)) }
  }
}

// One of the two plans will delete the missing entries, and a directory only deletes an entry with
// nothing under it. So this fails with `problem` if the other file has a descendant of one, and
// also if a descendant is in neither file.
pub fn refuse_partial_subtrees(changed: [read Entry], side: Side, problem: Problem) fails Refusal {
  proved require are_missing_or_renamed(changed, side)

  claim fails == (leaves_orphan(side) or skips_level(side))
  claim if fails refusal {
    side.own.is_blamed_by(refusal) or side.other.is_blamed_by(refusal)
  }

  for entry in changed {
    name = side.renames.new_name(entry.name)
    if side.other.first_in_subtree(name) is some(first) and name.is_above(first.name) {
      fail Refusal { file: side.other.file, line: first.line, problem }
    }
  }

  refuse_skipped_levels(changed, side)
}

// Whether it deletes an entry from above one that the file leaves out, though it has its child.
pub spec fn skips_level(side: Side) -> Bool {
  any lower in side.own.entries {
    side.is_missing_or_renamed(lower)
      and not side.own.has_parent_of(lower.name)
      and any upper in side.own.entries { is_deleted_above(side, upper, lower) }
  }
}

// A renamed entry between the two would take the lower one along.
spec fn is_deleted_above(side: Side, upper: Entry, lower: Entry) -> Bool {
  side.is_missing(upper) and upper.name.is_above(lower.name) and every entry in side.own.entries {
    if entry.name.key.starts_with(upper.name.key) and entry.name.is_above(lower.name) {
      not side.renames.has(entry.name)
    }
  }
}

fn refuse_skipped_levels(changed: [read Entry], side: Side) fails Refusal {
  proved require are_missing_or_renamed(changed, side)

  claim fails == skips_level(side)
  claim if fails refusal { side.own.is_blamed_by(refusal) }

  outline = Outline.of(changed.map(entry => entry.name.key))
  for i, entry in changed {
    above = outline.above[i] else continue
    if side.renames.find(changed[above].name) is none and not side.own.has_parent_of(entry.name) {
      prove is_deleted_above(side, changed[above], entry)
      fail Refusal { file: side.own.file, line: entry.line, problem: :missing_parent }
    }
  }

  prove every i in 0..changed.size {
    every k in 0..changed.size {
      if is_deleted_above(side, changed[k], changed[i]) { side.own.has_parent_of(changed[i].name) }
    }
  } by {
    prove k < i and outline.keys[i].starts_with(outline.keys[k])
    spec nearest = outline.above[i] else -1
    prove k <= nearest < i and changed[nearest].name.is_above(changed[i].name)
    subtrees_are_contiguous(outline.keys[k], outline.keys[nearest], outline.keys[i])
    prove not side.renames.has(changed[nearest].name)
  }
}
