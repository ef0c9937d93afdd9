// Writes a directory's contents as an export, in any of the ways that a tool might.

import codec
import random
import ./plain_names { Place }
import ./server { Contents }

pub type Width = Int where 2 <= it <= 90

// The choices that a file's writer has, none of which should matter.
pub data Style { other_spellings: Bool, always_base64: Bool, crlf: Bool, width: Width, seed: u8 }

pub const plain_style = Style {
  other_spellings: false,
  always_base64: false,
  crlf: false,
  width: 76,
  seed: 0,
}

pub fn file_of(contents: Contents, style: Style, spell: fn(Place) -> Text) -> List<u8> {
  var rng = random.new(style.seed), out = List<u8>(), places = contents.keys()
  if places.is_empty() { add_line(edit out, "version", "1", style) }
  rng.shuffle(edit places)
  for place in places {
    add_line(edit out, "dn", spell(place), style)
    var values = contents[place].keys()
    if rng.below(2) == 0 { values.push(values[0]) }
    rng.shuffle(edit values)
    for (kind, value) in values {
      label = if rng.below(2) == 0 { kind.other_spelling } else { kind.spelling }
      add_line(edit out, label, value, style)
    }

    out.extend(line_end(style))
  }

  out
}

pub fn line_end(style: Style) -> Str {
  if style.crlf { "\r\n" } else { "\n" }
}

pub fn add_line(edit out: List<u8>, label: Str, value: [u8], style: Style) {
  is_plain = not style.always_base64
    and value.utf8() is not none
    and value.first() != ' '
    and not value.any(byte => byte is 0 | '\r' | '\n')

  line = if is_plain {
    concat([label, ": ", value])
  } else {
    concat([label, ":: ", codec.base64(value)])
  }

  add_folded(edit out, line, style)
}

pub fn add_folded(edit out: List<u8>, line: [u8], style: Style) {
  for part in line.chunks(style.width) { out.extend(concat([part, line_end(style), " "])) }
  _ = out.pop()
}
