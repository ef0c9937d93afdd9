// The entries of a drawn file, and a plain model of what becomes of them in the other file.

import /tests/plain_names { Pair, Place }

pub data Entry { place: Place, id: Int?, values: List<Pair>, members: List<Place> = [] }

pub fn parent_of(place: Place) -> Place { copy place[..place.size - 1] }

pub fn first_of(place: Place) -> List<Pair> { place[place.size - 1] }

pub fn has(entries: [Entry], place: Place) -> Bool { entries.any(entry => entry.place == place) }

// The way from one file to the other.
pub data Way { start: [Entry], end: [Entry] }

pub fn Way.back(self) -> Way { Way { start: @end, end: @start } }

pub fn Way.new_place(self, place: Place) -> Place {
  id = @start.first_where(entry => entry.place == place)?.id
  if id is not none and @end.first_where(entry => entry.id == id) is some(same) {
    return same.place
  }

  if place.is_empty() { [] } else { @carried(place) }
}

pub fn Way.carried(self, place: Place) -> Place { @new_place(parent_of(place)) + [first_of(place)] }

pub fn Way.is_missing(self, entry: Entry) -> Bool { not has(@end, @new_place(entry.place)) }

pub fn Way.is_renamed(self, entry: Entry) -> Bool {
  @new_place(entry.place) != @carried(entry.place)
}

// Whether a chain of names and parents leads from an entry to one that's added.
pub fn leads_to(start: Place, goal: Entry, added: [Entry]) -> Bool {
  var reached = Set.of([copy start])
  for _ in added {
    for entry in added {
      if reached.any(place => place.starts_with(entry.place)) { reached.extend(entry.members) }
    }
  }

  reached.any(place => place.starts_with(goal.place))
}
