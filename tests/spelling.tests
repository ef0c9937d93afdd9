// Spells drawn names in all the ways that shouldn't matter, and with typing mistakes.

import random { Rng }
import /ldif
import ./drawing { draw_component, pick, spell }
import ./plain_names { Place }

fn draw_place(edit rng: Rng) -> Place {
  List.filled_by(rng.below(3), _ => draw_component(edit rng))
}

test "two spellings are the same name just if they were made from the same one" (seed: u32) {
  var rng = random.new(seed)
  for _ in 0..20 {
    place = draw_place(edit rng)
    other = draw_place(edit rng)
    text = spell(place, edit rng)
    expect plain_names.parse(text) == place
    expect ldif.same_name(text, spell(place, edit rng)) == true
    expect ldif.same_name(text, spell(other, edit rng)) == (place == other)
  }
}

test "a mistyped name is refused or understood, as the plain parser says" (seed: u32) {
  var rng = random.new(seed)
  for _ in 0..20 {
    place = draw_place(edit rng)
    var bytes = spell(place, edit rng).into_bytes()
    for _ in 0..3 {
      at = rng.below(bytes.size + 1)
      if at < bytes.size and rng.chance(0.5) {
        bytes.remove(at)
      } else {
        bytes.insert(at, pick(edit rng, "\"\\ #+,;=0aZ\t\u{0}".bytes))
      }

      mistyped = bytes.utf8_lossy()
      expect ldif.same_name(mistyped, spell(place, edit rng))
        == plain_names.parse(mistyped).map(parsed => parsed == place)
    }
  }
}
