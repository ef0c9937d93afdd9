// The lines of LDIF (RFC 2849): folding, comments and the encoding of values.

part proofs/lines

import codec
import ./refusals { File, Problem, Refusal }

// The label is what comes before the colon: an attribute, or a keyword such as `dn`.
pub data Line { number: Int, label: [u8], value: List<u8> }

// Reads a file one record at a time. A record is a run of lines with no blank line in it.
pub type Reader {
  pub readonly file: File,
  pub readonly rest: [u8],
  line_number: Int = 1,
  unfolded: List<u8> = [],
  pub readonly text: ProofOnly<List<u8>>,
}
  // Each line takes at least a byte, so the count can't overflow.
  claim @line_number + @rest.size <= 1 << 57
  // It has counted just the line breaks that it has passed.
  claim @line_number >= 1 and @line_number + @rest.count_of('\n') == 1 + @text.count_of('\n')

pub spec fn is_line_of(text: [u8], number: Int) -> Bool { 1 <= number <= 1 + text.count_of('\n') }

pub fn Reader.new(file: File, text: [u8]) -> Reader {
  Reader { file, rest: text.strip_prefix("\u{feff}") else text, text: proof_only(text) }
}

pub fn Reader.is_at_end(self) -> Bool { @rest.is_empty() }

// Passes each line of the next record to `visit`, and reads the blank line after it. There may be
// no lines to pass, since comments are left out.
pub fn Reader.read_record(edit self, visit: fn(Line) fails Refusal) fails Refusal {
  claim @rest.size < old @rest.size or @rest.is_empty()

  while not @rest.is_empty() {
    decreases @rest.size

    if not @read_line(visit) { return }
  }
}

// Passes the next line to `visit`, unless it's a comment or blank. Returns false if it's blank.
fn Reader.read_line(edit self, visit: fn(Line) fails Refusal) -> Bool fails Refusal {
  number = @line_number
  first = @next_part()
  if first.trim_start_chars(indentation).is_empty() { return false }
  if first[0] == ' ' { fail @refusal(number, :stray_continuation) }

  @unfold(first)

  // Comments are checked too. A file whose lines end in CR alone could otherwise pass for one
  // long comment, and all of its entries would be deleted.
  if @unfolded.find_in(stray_controls) is not none { fail @refusal(number, :stray_control) }
  if first[0] == '#' { return true }

  (label, after_colon) = @unfolded.cut(':')
  encoded = after_colon else fail @refusal(number, :no_colon)
  value = decode_value(encoded) catch problem { fail @refusal(number, problem) }
  visit(Line { number, label, value })
  true
}

// Reads the rest of a line that begins with `first`.
fn Reader.unfold(edit self, first: [u8]) {
  claim @file == old @file and @text == old @text and @rest.size <= old @rest.size
  claim @unfolded == first + continued(old @rest) and @rest == after_continuations(old @rest)

  @unfolded.clear()
  @unfolded.extend(first)
  while @rest.first() == ' ' {
    invariant @unfolded + continued(@rest) == first + continued(old @rest)
    invariant after_continuations(@rest) == after_continuations(old @rest)

    @rest = @rest[1..]
    @unfolded.extend(@next_part())
  }
}

const indentation = ascii_set(" \t")
const stray_controls = ascii_set("\u{0}\r")

fn Reader.refusal(self, line: Int, problem: Problem) -> Refusal {
  Refusal { file: @file, line, problem }
}

// Reads up to the next LF or CR LF.
fn Reader.next_part(edit self) -> [u8] {
  claim result == first_part(old @rest) and @rest == after_part(old @rest)

  (part, rest) = @rest.cut('\n')
  @rest = rest else []
  if rest is not none { @line_number += 1 }
  part.strip_suffix("\r") else part
}

// Decodes what follows a line's first colon.
fn decode_value(encoded: [u8]) -> List<u8> fails Problem {
  claim every value: List<u8> {
    if encoded == value_bytes(value) { succeeds and result == value }
  }

  prove every value: List<u8> {
    if encoded == value_bytes(value) and encoded.first() == ':' {
      codec.base64_decoded_strict(encoded[1..].trim(), codec.base64_standard) == value
    }
  } by {
    base64_reads_back(value)
  }

  if encoded.strip_prefix(":") is some(digits) {
    return codec.from_base64_exact(digits.trim(), codec.base64_standard) else fail :bad_base64
  }

  // Following a URL would let an edited copy put any file of this machine in the directory.
  if encoded.starts_with("<") { fail :url_value }

  // The RFC only allows ASCII here, but people type UTF-8. Other bytes mean that an editor has
  // saved the file in another encoding, which would damage every accented value.
  plain = encoded.trim_start_chars(" ")
  if plain.utf8() is none { fail :not_utf8 }
  copy plain
}

// Appends a line, folded if it's long. It's all printable ASCII if the label is.
pub fn write(edit out: List<u8>, label: Str, value: [u8]) {
  claim out == old out + line_bytes(label, value)

  start = out.size
  out.extend(label)
  out.push(':')
  encode_value(edit out, value)
  if out.size - start > max_width {
    overflow = out.split_off(start + max_width)
    for i, part in overflow.chunks(max_width - 1) {
      invariant out + "\n" + continuations(overflow[min(75 * i, overflow.size)..])
        == old out + line_bytes(label, value)

      prove part == overflow[75 * i..min(75 * (i + 1), overflow.size)]
      out.extend("\n ")
      out.extend(part)
    }
  }

  out.push('\n')
}

const max_width = 76
const printable = ascii_set_where(c => c is ' '..='~')

// Appends what follows a line's first colon.
fn encode_value(edit out: List<u8>, value: [u8]) {
  claim out == old out + value_bytes(value)

  if value.is_empty() { return }
  if is_safe_as_plain(value) {
    out.push(' ')
    out.extend(value)
  } else {
    out.extend(": ")
    out.extend(codec.base64(value))
  }
}

// This is a little stricter than the RFC, since other readers trim tabs and spaces at either end.
fn is_safe_as_plain(value: [u8]) -> Bool {
  claim result == is_plain(value)

  value.skip(0, printable) == value.size
    and value.first() is not some(' ' | ':' | '<')
    and value.last() != ' '
}

// Any value is encoded with no line break or other control byte, and decodes to the same bytes.
pub fn value_survives_encoding(value: [u8]) -> Bool {
  claim succeeds and result

  var encoded = List<u8>()
  encode_value(edit encoded, value)
  encoded.all(byte => byte is ' '..='~') and decode_value(encoded) == value
}

// A line that's written reads back with the same label and value, however it was folded. The reader
// stops just where the line ends, so no value can add a line of its own or swallow the next one.
pub fn line_survives_writing(label: Str, value: [u8], following: [u8]) -> Bool {
  claim if is_label(label) and following.first() != ' ' { succeeds and result }

  var text = List<u8>()
  write(edit text, label, value)
  text.extend(following)
  proof if is_label(label) and following.first() != ' ' { folds_read_back(label, value, following) }

  var reader = Reader.new(:edited, text), is_same = false
  _ = reader.read_line(line => { is_same = line.label == label.bytes and line.value == value })
  is_same and reader.rest == following
}

// The bytes of one line of a change file, with its folds and its line break.
pub spec fn line_bytes(label: [u8], value: [u8]) -> List<u8> {
  opaque

  line = label + ":" + value_bytes(value)
  end = min(line.size, 76)
  line[..end] + "\n" + continuations(line[end..])
}

spec fn continuations(overflow: [u8]) -> List<u8> {
  decreases overflow.size

  if overflow.is_empty() { return [] }
  end = min(overflow.size, 75)
  [' '] + overflow[..end] + "\n" + continuations(overflow[end..])
}

spec fn value_bytes(value: [u8]) -> List<u8> {
  if value.is_empty() { return [] }
  if is_plain(value) { [' '] + value } else { [':', ' '] + codec.standard_base64_of(value) }
}

spec fn is_plain(value: [u8]) -> Bool {
  is_printable(value) and value.first() is not some(' ' | ':' | '<') and value.last() != ' '
}

spec fn is_printable(bytes: [u8]) -> Bool {
  every byte in bytes { ' ' <= byte <= '~' }
}

// Whether a line can begin with this, and not be taken for a comment or a continuation.
pub spec fn is_label(label: [u8]) -> Bool {
  is_printable(label) and not label.has(':') and label.first() is not none | some(' ' | '#')
}
