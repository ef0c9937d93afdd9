// Writes drawn entries as a file for the library, and as the contents of the model of a server.

import random { Rng }
import /tests/plain_names { Place }
import /tests/server { Contents, Kind, Values }
import ./ways { Entry, Way, has }

fn spell(place: Place, is_odd: Bool) -> Text {
  components = place.reversed().map(pairs => {
    pairs.map(pair => "{pair.kind}={pair.value.utf8_lossy()}").join("+")
  })

  if not is_odd { return components.join(",") }
  components.join(" , ").replace("cn=", "CN = ").replace("a", `\61`)
}

pub fn file_of(entries: [Entry], edit rng: Rng, may_respell: fn(Place) -> Bool) -> Text {
  var records = entries.map(entry => {
    var record = "dn: {spell(entry.place, rng.chance(0.5))}\nobjectClass: top\n"
    if entry.id is some(id) { record.add("entryUUID: {id}\n") }
    for pair in entry.values { record.add("{pair.kind}: {pair.value.utf8_lossy()}\n") }
    for member in entry.members {
      record.add("member: {spell(member, may_respell(member) and rng.chance(0.5))}\n")
    }

    record
  })

  rng.shuffle(edit records)
  "version: 1\n{records.join("\n")}"
}

// Writes the way's first file. A reference is only spelled oddly if the directory will rewrite it.
pub fn start_file(way: Way, follows_renames: Bool, edit rng: Rng) -> Text {
  file_of(way.start, edit rng, place => follows_renames and way.new_place(place) != place)
}

// An entry whose ID is in both files gets a value that neither shows, so it can't be made anew.
pub fn contents_of(way: Way, follows_renames: Bool) -> Contents {
  Map.of(way.start, entry => {
    var values = Set.of([(Kind.class, concat(["top"]))])
    if entry.id is some(id) and way.end.any(other => other.id == id) {
      values.add((Kind.note, concat(["{id}"])))
    }

    for pair in entry.values { values.add((server.kind_named(pair.kind), pair.value)) }
    for member in entry.members {
      name = if follows_renames {
        server.own_spelling(member)
      } else {
        concat([spell(member, false)])
      }

      values.add((Kind.member, name))
    }

    (copy entry.place, values)
  })
}

// The directory also has the ancestors that either file implies. They have no values here.
pub fn first_contents(forward: Way, follows_renames: Bool) -> Contents {
  back = forward.back()
  var contents = contents_of(forward, follows_renames)
  for place in implied(forward.start) + implied(back.start).map(above => back.new_place(above)) {
    _ = contents.get_or_insert(place, Values())
  }

  contents
}

fn implied(entries: [Entry]) -> List<Place> {
  places = entries.flat_map(entry => List.filled_by(entry.place.size, i => copy entry.place[..=i]))
  places.filter(place => not has(entries, place))
}
