// Reads the entries of an export.

import ./attributes { Attribute }
import ./entries { Field, RawEntry }
import ./lines { Line, is_line_of }
import ./names { Name }
import ./refusals { File, Problem, Refusal }

// Returns the entries in the file's order.
pub fn read_entries(file: File, text: [u8]) -> List<RawEntry> fails Refusal {
  claim if fails refusal { refusal.file == file and is_line_of(text, refusal.line) }
  claim if succeeds {
    every entry in result { is_line_of(text, entry.line) and not entry.fields.is_empty() }
  }

  claim if succeeds {
    text.last() == '\n' or (text.is_empty() and file == :original)
  }

  refuse_if_cut_short(file, text)

  var reader = lines.Reader.new(file, text), entries = List<RawEntry>(), attributes = Attributes()
  var promise_line: Int? = none  // Where the latest page of a search said that another follows.
  while not reader.is_at_end() {
    decreases reader.rest.size
    invariant reader.file == file and reader.text == text
    invariant if promise_line is some(number) { is_line_of(text, number) }
    invariant every entry in entries {
      is_line_of(text, entry.line) and not entry.fields.is_empty()
    }

    var record: Record = :not_begun
    reader.read_record(line => {
      invariant if record is :entry(entry) { is_line_of(text, entry.line) }
      invariant if promise_line is some(number) { is_line_of(text, number) }

      record.add(line, edit attributes) catch problem {
        fail Refusal { file, line: line.number, problem }
      }

      if record is :search_note and is_labeled(line, "pagedresults") {
        promise_line = if promises_another_page(line) { line.number } else { none }
      }
    })

    if take record is :entry(entry) {
      if entry.fields.is_empty() {
        fail Refusal { file, line: entry.line, problem: :no_attributes }
      }

      entries.push(entry)
    }
  }

  if promise_line is some(line) { fail Refusal { file, line, problem: :incomplete_search } }
  entries
}

// What's left of a file after a failed save is often valid LDIF, and would be read as an edit.
fn refuse_if_cut_short(file: File, text: [u8]) fails Refusal {
  if text.is_empty() {
    if file == :edited { fail Refusal { file, line: 1, problem: :empty_copy } }
  } else if text.last() != '\n' {
    // In UTF-16 a line break ends in a zero byte, so adding another wouldn't help.
    problem = if text.ends_with("\n\u{0}") { Problem.stray_control } else { :cut_short }
    fail Refusal { file, line: 1 + text.count(byte => byte == '\n'), problem }
  }
}

// The attributes that have been seen so far, by their spelling.
type Attributes = Map<List<u8>, Frozen<Attribute>>

// A record that's being read. Without -L, ldapsearch also writes notes about its search: referrals
// to other servers, and the result.
type Record = not_begun | entry(RawEntry) | search_note

const search_note_labels: List<Text> = [
  "ref", "result", "text", "control", "pagedresults", "sortResult",
]

fn Record.add(edit self, line: Line, edit attributes: Attributes) fails Problem {
  if self is :not_begun {
    self = begin_record(line)
  } else if is_labeled(line, "dn") {
    // If this were taken for a value, two entries would be merged and one of them deleted.
    fail :second_name
  } else if edit self is :entry(entry) {
    add_field(edit entry, line, edit attributes)
  } else if not search_note_labels.any(label => is_labeled(line, label)) {
    fail :no_name
  } else if is_labeled(line, "result") and line.value.cut(' ').0 != "0" {
    fail :incomplete_search
  }
}

fn begin_record(line: Line) -> Record fails Problem {
  if is_labeled(line, "dn") {
    text = line.value.utf8() else fail :not_utf8
    name = Name.parse(text) else fail :bad_name
    return :entry(RawEntry { name, line: line.number })
  }

  // Any record may have this before it, so that exports can be joined end to end.
  if is_labeled(line, "version") {
    if line.value.trim() != "1" { fail :bad_version }
    return :not_begun
  }

  if is_labeled(line, "search") or is_labeled(line, "ref") { return :search_note }
  fail :no_name
}

fn add_field(edit entry: RawEntry, line: Line, edit attributes: Attributes) fails Problem {
  if is_labeled(line, "changetype") {
    // Active Directory's ldifde writes each entry of an export as an addition.
    if entry.fields.is_empty() and line.value.trim().equals_no_case_ascii("add") { return }
    fail :change_record
  }

  attribute = attributes.get_or_insert_by(line.label, () => {
    Frozen.of(Attribute.parse(line.label) else fail Problem.bad_attribute)
  })

  entry.fields.push(Field { attribute, value: line.value })
}

// Each page of a search but the last ends with a cookie, for asking for the next (RFC 2696).
fn promises_another_page(line: Line) -> Bool {
  line.value.cut_bytes("cookie=").1 is some(cookie) and not cookie.trim().is_empty()
}

fn is_labeled(line: Line, keyword: Str) -> Bool { line.label.equals_no_case_ascii(keyword) }
