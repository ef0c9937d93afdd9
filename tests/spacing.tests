// Draws names that differ in their spacing, and in little else. A directory may take two of them
// for one, so the changes must never add one and delete the other.

import codec
import random { Rng }
import /ldif
import /refusals { Refusal }
import ./drawing { pick }
import ./plain_names { Pair, Place, without_spacing }

// The last two aren't spacing, though they're blank.
const gaps: List<Text> = ["", "", " ", " ", "  ", "\t", " \t ", "\n", "\u{a0}"]

// Gives some of the values a gap at each end, and in place of each space.
fn respaced(place: Place, edit rng: Rng) -> Place {
  place.map(pairs => {
    pairs
      .map(pair => {
        if rng.chance(0.5) { return pair }
        var value = concat([pick(edit rng, gaps)])
        for byte in pair.value {
          value.extend(if byte == ' ' { concat([pick(edit rng, gaps)]) } else { [byte] })
        }

        Pair { ..pair, value: concat([value, pick(edit rng, gaps)]) }
      })
      .sorted()
  })
}

fn file_of(places: [Place], edit rng: Rng) -> Text {
  var file = "version: 1\n"
  for place in places {
    file.add("\ndn:: {codec.base64(drawing.spell(place, edit rng))}\nobjectClass: top\n")
  }

  file
}

// Returns whether the files were refused.
fn check_drawn_spacing(seed: u32) -> Bool {
  var rng = random.new(seed)
  depth = rng.between(1, 2)  // They're all as deep, so none is under another.
  names = List.filled_by(2, _ => List.filled_by(depth, _ => drawing.draw_component(edit rng)))
  places = Set.of(List.filled_by(10, _ => respaced(pick(edit rng, names), edit rng))).keys()
  before = places.filter(_ => rng.chance(0.6))
  after = places.filter(_ => rng.chance(0.6))
  original = file_of(before, edit rng)
  edited = file_of(after, edit rng)

  deleted = before.filter(place => not after.has(place)).map(without_spacing)
  first = after.find_where(place => not before.has(place) and deleted.has(without_spacing(place)))
  if first is some(at) {
    expect ldif.compare(original, edited) fails Refusal {
      file: :edited,
      line: 3 + 3 * at,
      problem: :respaced_name,
    }

    return true
  }

  files = ldif.compare(original, edited)
  expect files.added == after.count(place => not before.has(place))
  expect files.deleted == deleted.size
  false
}

test "files are refused just if they'd delete a name and add it with other spacing" (seed: u32) {
  _ = check_drawn_spacing(seed)
}

test "the drawn spacing is often refused, and often accepted" {
  refusals = List.filled_by(300, seed => check_drawn_spacing(u32(seed)))
  expect 50 < refusals.count(is_refused => is_refused) < 250
}
