// A plain model of which reorganizations are refused.

import /refusals { Problem }
import ./ways { Entry, Way, first_of, parent_of }

// The model doesn't tell apart the reasons why names or subtrees are unsafe.
pub type Fault = unsafe | names_leaver | lost_id

pub fn Fault.of(problem: Problem) -> Fault {
  match problem {
    :names_leaver => :names_leaver
    :lost_id => :lost_id
    else => :unsafe
  }
}

// Returns the fault that the files have to be refused for, if they have one.
pub fn first_fault(forward: Way, follows_renames: Bool) -> Fault? {
  if is_unsafe(forward, true) or is_unsafe(forward.back(), follows_renames) { return :unsafe }
  if tidied_end(forward) != forward.end { return :names_leaver }
  if loses_id(forward, follows_renames) { :lost_id } else { none }
}

fn is_unsafe(way: Way, checks_members: Bool) -> Bool {
  way.start.any(entry => {
    above = way.start.filter(other => parent_of(entry.place).starts_with(other.place))
    if above.max_by(other => other.place.size) is some(nearest) {
      if way.is_missing(nearest) and nearest.place != parent_of(entry.place) { return true }
    }

    if way.is_renamed(entry) { return is_bad_rename(way, entry, checks_members) }
    way.is_missing(entry)
      and way.end.any(other => other.place.starts_with(way.new_place(entry.place)))
  })
}

// A name that changes hands is an old name that's still in use, on one of the two ways.
fn is_bad_rename(way: Way, entry: Entry, checks_members: Bool) -> Bool {
  same = way.end.first_where(other => other.id == entry.id) else panic("only an ID renames")
  left = first_of(entry.place).filter(pair => not first_of(same.place).has(pair))
  var used = way.end.map(other => other.place)
  if checks_members { used.append(way.end.flat_map(other => other.members)) }

  used.any(place => place.starts_with(entry.place) or place.starts_with(way.carried(entry.place)))
    or not first_of(entry.place).all(pair => entry.values.has(pair))
    or 0 < left.count(pair => same.values.has(pair)) < left.size
}

// Returns the second file without its references to the entries that are deleted.
pub fn tidied_end(way: Way) -> List<Entry> {
  deleted =
    way.start.filter(entry => way.is_missing(entry)).map(entry => way.new_place(entry.place))
  way.end.map(entry => Entry {
    ..entry,
    members: entry.members.filter(place => not deleted.has(place)),
  })
}

// Whether an entry would be modified to match one that lacks its ID.
fn loses_id(way: Way, follows_renames: Bool) -> Bool {
  way.start.any(entry => {
    other =
      way.end.first_where(other => other.place == way.new_place(entry.place)) else return false
    members =
      entry.members.map(place => if follows_renames { way.new_place(place) } else { copy place })
    entry.id is not none
      and entry.id != other.id
      and (Set.of(entry.values) != Set.of(other.values) or Set.of(members) != Set.of(other.members))
  })
}
