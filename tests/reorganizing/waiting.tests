// A plain model of which deletions wait under `deletions_first`.

import /tests/plain_names { Place }
import ./ways { Entry, Way, leads_to }

// Returns the leavers that can't go first, by the names that they have after the renames.
pub fn waiting_leavers(way: Way) -> Set<Place> {
  missing = way.start.filter(entry => way.is_missing(entry))
  places = missing.map(entry => way.new_place(entry.place))
  leavers = missing.map(entry => {
    named = entry.members + entry.members.map(member => way.new_place(member))
    Entry {
      ..entry,
      place: way.new_place(entry.place),
      members: named.filter(place => places.has(place)),
    }
  })

  var waiting = Set<Place>()
  for entry in missing {
    if way.start.any(other => other.place.starts_with(entry.place) and not way.is_missing(other)) {
      waiting.add(way.new_place(entry.place))
    }
  }

  for _ in leavers {
    for entry in leavers.filter(leaver => waiting.has(leaver.place)) {
      for other in leavers {
        is_named = entry.members.has(other.place) and not leads_to(other.place, entry, leavers)
        if is_named or entry.place.starts_with(other.place) { waiting.add(other.place) }
      }
    }
  }

  waiting
}
