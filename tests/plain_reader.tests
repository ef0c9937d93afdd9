// A slow, plain reader of exports, written from RFC 2849 and NOTES.md. It uses none of the
// library's code, and only borrows its names for the problems.

import codec
import /refusals { Problem }
import ./plain_names

pub data Entry { line: Int, name: Text, fields: List<(Text, List<u8>)> }

// There's just one line, unless several entries repeat a name. Then any of them may be blamed.
pub data Fault { lines: List<Int>, problem: Problem }

data Line { number: Int, bytes: List<u8> }

fn Line.fault(self, problem: Problem) -> Fault { Fault { lines: [@number], problem } }

// Fails if the last line has no line break, and otherwise at the first fault in the file. Then it
// looks for a missing page, for repeated names, and for unclear IDs.
pub fn entries_of(file: [u8]) -> List<Entry> fails Fault {
  parts = file.split('\n').list()
  unfinished = Line { number: parts.size, bytes: parts[parts.size - 1] }
  if unfinished.bytes == [0] and parts.size > 1 { fail unfinished.fault(:stray_control) }
  if not unfinished.bytes.is_empty() { fail unfinished.fault(:cut_short) }

  var entries = List<Entry>(), pages = List<Line>()
  for record in unfold(file).split_where(line => line.bytes.all(byte => byte is ' ' | '\t')) {
    if entry_of(record) is some(entry) {
      entries.push(entry)
    } else {
      pages.extend(record.filter(line => line.bytes.lower_ascii().starts_with("pagedresults:")))
    }
  }

  // Only the last page of a search has an empty cookie (RFC 2696).
  if pages.last() is some(last) and field_of(last) is some((_, note)) {
    cookie = note.cut_bytes("cookie=").1 else []
    if not cookie.trim().is_empty() { fail last.fault(:incomplete_search) }
  }

  places = entries.map(entry => plain_names.parse(entry.name))
  var repeats = List<Int>()
  for i, entry in entries {
    if places[..i].has(places[i]) { repeats.push(entry.line) }
  }

  if not repeats.is_empty() { fail Fault { lines: repeats, problem: :duplicate_entry } }
  for i, entry in entries {
    ids = ids_of(entry)
    if ids.size > 1 { fail Fault { lines: [entry.line], problem: :two_ids } }
    if entries[..i].any(earlier => ids_of(earlier).has_any(ids)) {
      fail Fault { lines: [entry.line], problem: :duplicate_id }
    }
  }

  entries
}

fn ids_of(entry: Entry) -> Set<List<u8>> {
  for attribute in ["entryuuid", "objectguid"] {
    fields = entry.fields.filter(field => field.0.cut(';').0 == attribute)
    if not fields.is_empty() { return Set.of(fields.map(field => field.1)) }
  }

  Set()
}

fn unfold(file: [u8]) -> List<Line> {
  var lines = List<Line>()
  for i, whole in (file.strip_prefix([0xef, 0xbb, 0xbf]) else file).split('\n').list() {
    part = whole.strip_suffix("\r") else whole
    can_continue = lines.last() is some(last) and last.bytes.any(byte => byte is not ' ' | '\t')
    if can_continue and part.starts_with(" ") {
      lines[lines.size - 1].bytes.extend(part[1..])
    } else {
      lines.push(Line { number: i + 1, bytes: part })
    }
  }

  lines
}

// Returns the label in lower case and the value, or none for a comment.
fn field_of(line: Line) -> (Text, List<u8>)? fails Fault {
  if line.bytes[0] == ' ' { fail line.fault(:stray_continuation) }
  if line.bytes.has(0) or line.bytes.has('\r') { fail line.fault(:stray_control) }
  if line.bytes[0] == '#' { return none }

  colon = line.bytes.find(':') else fail line.fault(:no_colon)
  label = line.bytes[..colon].utf8_lossy().lower_ascii()
  var value = copy line.bytes[colon + 1..]
  if value.first() == '<' { fail line.fault(:url_value) }
  if value.first() == ':' {
    digits = value[1..].trim()
    decoded = codec.from_base64(digits) else fail line.fault(:bad_base64)
    if codec.base64(decoded).bytes != digits { fail line.fault(:bad_base64) }
    return (label, decoded)
  }

  while value.first() == ' ' { value.remove(0) }
  if value.utf8() is none { fail line.fault(:not_utf8) }
  (label, value)
}

// Returns none if the record has only comments, versions and notes about a search.
fn entry_of(record: [Line]) -> Entry? fails Fault {
  for i, line in record {
    (label, value) = field_of(line) else continue
    match label {
      "version" => if value.trim() != "1" { fail line.fault(:bad_version) }
      "search" | "ref" => {
        check_search_notes(record[i + 1..])
        return none
      }
      "dn" => {
        name = value.utf8() else fail line.fault(:not_utf8)
        if plain_names.parse(name) is none { fail line.fault(:bad_name) }
        fields = fields_of(record[i + 1..])
        if fields.is_empty() { fail line.fault(:no_attributes) }
        return Entry { line: line.number, name, fields }
      }
      else => fail line.fault(:no_name)
    }
  }

  none
}

fn check_search_notes(lines: [Line]) fails Fault {
  for line in lines {
    (label, value) = field_of(line) else continue
    match label {
      "ref" | "text" | "control" | "pagedresults" | "sortresult" => {}
      "result" if value == "0".bytes or value.starts_with("0 ") => {}
      "result" => fail line.fault(:incomplete_search)
      "dn" => fail line.fault(:second_name)
      else => fail line.fault(:no_name)
    }
  }
}

fn fields_of(lines: [Line]) -> List<(Text, List<u8>)> fails Fault {
  var fields = List<(Text, List<u8>)>()
  for line in lines {
    (label, value) = field_of(line) else continue
    match label {
      "dn" => fail line.fault(:second_name)
      "changetype" if fields.is_empty() and value.trim().lower_ascii() == "add".bytes => {}
      "changetype" => fail line.fault(:change_record)
      _ if label.split(';').all(word => is_word(word)) => fields.push((label, value))
      else => fail line.fault(:bad_attribute)
    }
  }

  fields
}

fn is_word(word: [u8]) -> Bool {
  word.first() is some('a'..='z' | '0'..='9')
    and word.all(byte => byte is 'a'..='z' | '0'..='9' | '-' | '.' | '_')
}
