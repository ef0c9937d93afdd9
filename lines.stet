// The lines of LDIF (RFC 2849): folding, comments and the encoding of values.

import codec
import ./refusals { File, Problem, Refusal }

// The label is what comes before the colon: an attribute, or a keyword such as `dn`.
pub data Line { number: Int, label: [u8], value: List<u8> }

// Reads a file one record at a time. A record is a run of lines with no blank line in it.
pub type Reader {
  pub readonly file: File,
  rest: [u8],
  line_number: Int = 1,
  unfolded: List<u8> = [],
}
  // Each line takes at least a byte, so the count can't overflow.
  claim @line_number + @rest.size <= 1 << 57

pub fn Reader.new(file: File, text: [u8]) -> Reader {
  Reader { file, rest: text.strip_prefix("\u{feff}") else text }
}

pub fn Reader.is_at_end(self) -> Bool { @rest.is_empty() }

// Passes each line of the next record to `visit`, and reads the blank line after it. There may be
// no lines to pass, since comments are left out.
pub fn Reader.read_record(edit self, visit: fn(Line) fails Refusal) fails Refusal {
  while not @rest.is_empty() {
    number = @line_number
    first = @next_part()
    if first.trim_start_chars(indentation).is_empty() { return }
    if first[0] == ' ' { fail @refusal(number, :stray_continuation) }

    @unfolded.clear()
    @unfolded.extend(first)
    while @rest.first() == ' ' {
      @rest = @rest[1..]
      @unfolded.extend(@next_part())
    }

    // Comments are checked too. A file whose lines end in CR alone could otherwise pass for one
    // long comment, and all of its entries would be deleted.
    if @unfolded.find_in(stray_controls) is not none { fail @refusal(number, :stray_control) }
    if first[0] == '#' { continue }

    (label, after_colon) = @unfolded.cut(':')
    encoded = after_colon else fail @refusal(number, :no_colon)
    value = decode_value(encoded) catch problem { fail @refusal(number, problem) }
    visit(Line { number, label, value })
  }
}

const indentation = ascii_set(" \t")
const stray_controls = ascii_set("\u{0}\r")

fn Reader.refusal(self, line: Int, problem: Problem) -> Refusal {
  Refusal { file: @file, line, problem }
}

// Reads up to the next LF or CR LF.
fn Reader.next_part(edit self) -> [u8] {
  (part, rest) = @rest.cut('\n')
  @rest = rest else []
  if rest is not none { @line_number += 1 }
  part.strip_suffix("\r") else part
}

// Decodes what follows a line's first colon.
fn decode_value(encoded: [u8]) -> List<u8> fails Problem {
  if encoded.strip_prefix(":") is some(digits) {
    return codec.from_base64_exact(digits.trim(), codec.base64_standard) else fail :bad_base64
  }

  // Following a URL would let an edited copy put any file of this machine in the directory.
  if encoded.starts_with("<") { fail :url_value }

  // The RFC only allows ASCII here, but people type UTF-8. Other bytes mean that an editor has
  // saved the file in another encoding, which would damage every accented value.
  plain = encoded.trim_start_chars(" ")
  if plain.utf8() is none { fail :not_utf8 }
  copy plain
}

// Appends a line, folded if it's long. It's all printable ASCII if the label is.
pub fn write(edit out: List<u8>, label: Str, value: [u8]) {
  start = out.size
  out.extend(label)
  out.push(':')
  encode_value(edit out, value)
  if out.size - start > max_width {
    overflow = out.split_off(start + max_width)
    for part in overflow.chunks(max_width - 1) {
      out.extend("\n ")
      out.extend(part)
    }
  }

  out.push('\n')
}

const max_width = 76
const printable = ascii_set_where(c => c is ' '..='~')

// Appends what follows a line's first colon.
fn encode_value(edit out: List<u8>, value: [u8]) {
  if value.is_empty() { return }
  if is_safe_as_plain(value) {
    out.push(' ')
    out.extend(value)
  } else {
    out.extend(": ")
    out.extend(codec.base64(value))
  }
}

// This is a little stricter than the RFC, since other readers trim tabs and spaces at either end.
fn is_safe_as_plain(value: [u8]) -> Bool {
  value.skip(0, printable) == value.size
    and value.first() is not some(' ' | ':' | '<')
    and value.last() != ' '
}

// Any value is encoded with no line break or other control byte, and decodes to the same bytes.
pub fn value_survives_encoding(value: [u8]) -> Bool {
  claim succeeds and result

  var encoded = List<u8>()
  encode_value(edit encoded, value)
  encoded.all(byte => byte is ' '..='~') and decode_value(encoded) == value
}
