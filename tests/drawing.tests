// Draws names and attributes, and spells them in all the ways that shouldn't matter.

import codec
import random { Rng }
import ./plain_names { Pair, Place }

pub fn pick<T: Copy>(edit rng: Rng, items: [T]) -> T { items[rng.below(items.size)] }

// These mean something in a name, a key or a line, or sort on either side of a comma.
const pieces: List<Text> = [
  "a",
  "a",
  "b",
  "é",
  " ",
  "!",
  "-",
  ",",
  "+",
  "=",
  ";",
  "#",
  "\"",
  "\\",
  "%2c",
  "2c",
  ",ou=a",
  "+ou=a",
  ":",
  "<",
  "\n",
  "\u{0}",
]

pub fn draw_component(edit rng: Rng) -> List<Pair> {
  List.filled_by(pick(edit rng, [1, 1, 1, 2, 3]), _ => draw_pair(edit rng)).sorted()
}

fn draw_pair(edit rng: Rng) -> Pair {
  var value = List<u8>()
  for _ in 0..rng.below(3) { value.extend(pick(edit rng, pieces)) }
  if rng.chance(0.05) { value.extend("long ".repeat(30)) }
  if rng.chance(0.05) { value = [u8(rng.between(0x80, 0xff))] }  // This isn't UTF-8.
  Pair { kind: pick(edit rng, ["ou", "ou", "o", "2.5.4.3"]), value }
}

pub fn spell(place: Place, edit rng: Rng) -> Text {
  var components = List<Text>()
  for component in reverse place {
    var pairs = component.map(pair => spell_pair(pair, edit rng))
    rng.shuffle(edit pairs)
    components.push(pairs.join("+"))
  }

  components.join(",")
}

fn spell_pair(pair: Pair, edit rng: Rng) -> Text {
  space = pick(edit rng, ["", "", " "])
  kind = pick(edit rng, [pair.kind, pair.kind.upper_ascii()])
  value = pick(edit rng, [pair.value, pair.value.upper_ascii().replace("é", "É")])
  spelled = match rng.below(4) {
    0 => "#0481{value.size.hex(2)}{codec.hex(value)}"
    1 => "\"{escaped(value, `"\`, edit rng)}\""
    else => escaped(value, `"\ #+,;`, edit rng)
  }

  "{space}{kind}{space}={space}{spelled}{space}"
}

// Escapes the special bytes and the unprintable ones, and a few more for no reason.
fn escaped(value: [u8], special: [u8], edit rng: Rng) -> Text {
  if value.utf8() is some(plain) and not value.any(byte => byte == 0 or special.has(byte)) {
    if rng.chance(0.5) { return plain }
  }

  var text = ""
  for byte in value {
    if byte is not ' '..='~' or rng.chance(0.25) {
      text.add("\\{pick(edit rng, [codec.hex([byte]), codec.hex([byte]).upper_ascii()])}")
    } else {
      if special.has(byte) { text.push('\\') }
      text.push_char(Char(byte))
    }
  }

  text
}

// Returns one of the attributes, in any case and perhaps with options.
pub fn draw_spelling(attributes: [Text], edit rng: Rng) -> Text {
  name = pick(edit rng, attributes)
  pick(edit rng, [name.upper_ascii(), name.lower_ascii(), name])
    + pick(edit rng, ["", "", ";binary", ";x-old;lang-fr"])
}
