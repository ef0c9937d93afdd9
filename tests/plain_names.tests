// A slow, plain parser of names, written from RFC 4514 and NOTES.md. It uses none of the library's
// code.

import codec
import unicode

// A value is opaque if it was written in hex, and isn't a string.
pub data Pair { kind: Text, value: List<u8>, is_opaque: Bool = false }
pub Pair is Ordered

// A name's components from the root down, each with its pairs sorted and in lower case.
pub type Place = List<List<Pair>>

type Symbol = bare(u8) | escaped(u8)

pub fn parse(text: Str) -> Place? {
  var rest = trimmed(try symbols_of(text)), place = Place(), pairs = List<Pair>()
  if rest.is_empty() { return place }

  rest.push(:bare(','))
  while not rest.is_empty() {
    equals = try rest.find(:bare('='))
    end = try value_end(rest, equals + 1)
    pairs.push(try pair_of(trimmed(rest[..equals]), trimmed(rest[equals + 1..end])))
    if rest[end] == :bare(',') { place.insert(0, replace(edit pairs, []).sorted()) }
    rest.remove_range(0, end + 1)
  }

  place
}

fn symbols_of(text: [u8]) -> List<Symbol>? {
  var symbols = List<Symbol>(), at = 0
  while at < text.size {
    if text[at] == 0 { return none }
    if text[at] != '\\' {
      symbols.push(:bare(text[at]))
      at += 1
    } else if text.get(at + 1) is some(' '..='/' | ':'..='@' | '['..='`' | '{'..='~') {
      symbols.push(:escaped(text[at + 1]))
      at += 2
    } else {
      symbols.push(:escaped((try codec.from_hex(try text.slice(at + 1, at + 3)))[0]))
      at += 3
    }
  }

  symbols
}

fn trimmed(symbols: [Symbol]) -> List<Symbol> {
  var rest = copy symbols
  while rest.first() == :bare(' ') { rest.remove(0) }
  while rest.last() == :bare(' ') { _ = rest.pop() }
  rest
}

// Finds the separator after a value. Only a quote at the value's start hides one.
fn value_end(symbols: [Symbol], start: Int) -> Int? {
  for at in start..symbols.size {
    if symbols[at] is not :bare(',' | '+') { continue }
    value = trimmed(symbols[start..at])
    if value.first() != :bare('"') or value[1..].has(:bare('"')) { return at }
  }

  none
}

fn bytes_of(symbols: [Symbol]) -> List<u8> {
  symbols.map(symbol => match symbol {
    :bare(byte) | :escaped(byte) => byte
  })
}

fn is_word(symbols: [Symbol]) -> Bool {
  not symbols.is_empty()
    and symbols.all(symbol => symbol is :bare('a'..='z' | 'A'..='Z' | '0'..='9' | '-' | '.' | '_'))
}

fn pair_of(left: [Symbol], right: [Symbol]) -> Pair? {
  if not is_word(left) { return none }
  kind = bytes_of(left).utf8_lossy().lower_ascii()

  if right.first() == :bare('#') {
    if not is_word(right[1..]) { return none }
    encoded = try codec.from_hex(bytes_of(right[1..]))
    value = string_in(encoded) else return Pair { kind, value: encoded, is_opaque: true }
    return Pair { kind, value: without_case(value) }
  }

  if right.first() == :bare('"') {
    if right[1..].find(:bare('"')) != right.size - 2 { return none }
    return Pair { kind, value: without_case(bytes_of(right[1..right.size - 1])) }
  }

  if right.has(:bare(';')) { return none }
  Pair { kind, value: without_case(bytes_of(right)) }
}

fn without_case(value: [u8]) -> List<u8> {
  if value.utf8() is some(text) { unicode.fold_simple(text).into_bytes() } else { copy value }
}

// Tries each place where the contents of a string in BER might start.
fn string_in(encoded: [u8]) -> List<u8>? {
  if encoded[0] is not 4 | 12 | 18 | 19 | 22 { return none }
  for start in 2..=min(encoded.size, 129) {
    size = encoded.size - start
    header = codec.hex(encoded[1..start])
    is_short_form = size < 128 and header == size.hex(2)
    is_long_form = header == (126 + start).hex(2) + size.hex(2 * (start - 2))
    if is_short_form or is_long_form { return copy encoded[start..] }
  }

  none
}

// The name as a directory matches it (RFC 4518): a run of spaces and tabs in a value is one space,
// and there's none at either end.
pub fn without_spacing(place: Place) -> Place {
  place.map(pairs => {
    pairs.map(pair => Pair { ..pair, value: squeezed(pair) }).sorted()
  })
}

fn squeezed(pair: Pair) -> List<u8> {
  if pair.is_opaque { return pair.value }
  var value = pair.value.replace("\t", " ")
  while value.contains("  ") { value = value.replace("  ", " ") }
  copy value.trim_chars(" ")
}
