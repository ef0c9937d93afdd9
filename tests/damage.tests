// Damages drawn exports. Each has to be refused with the right file, line and problem, or else be
// read as just what it now says.

import codec
import random { Rng }
import /ldif
import /refusals { File, Problem, Refusal }
import ./drawing { pick }
import ./exports { Style, plain_style }
import ./plain_reader { Entry }

// Each piece of a file is a whole line with its folds. An entry begins at each of the `starts`.
data Export { pieces: List<List<u8>> = [], starts: List<Int> = [] }

fn Export.add(edit self, label: Str, value: [u8], style: Style) {
  var piece = List<u8>()
  exports.add_line(edit piece, label, value, style)
  @pieces.push(piece)
}

fn Export.end_record(edit self, style: Style) { @pieces.push(concat([exports.line_end(style)])) }

// Draws a sound export, with every kind of line that one may have.
fn draw_export(style: Style, edit rng: Rng) -> Export {
  var file = Export {}
  if rng.chance(0.2) { file.pieces.push(concat(["\u{feff}"])) }
  if rng.chance(0.5) { file.add("version", "1", style) }
  count = rng.between(1, 4)
  is_paged = rng.chance(0.3)
  for number in 0..count {
    if rng.chance(0.3) { file.add("# filter", "(objectClass=*)", style) }
    name = drawing.spell([drawing.draw_component(edit rng)], edit rng)
    file.starts.push(file.pieces.size)
    file.add(pick(edit rng, ["dn", "DN"]), "{name},dc={number}", style)
    if rng.chance(0.2) { file.add("changetype", "add", style) }
    for label in ["entryUUID", "objectGUID"] {
      if rng.chance(0.4) { file.add(label, "{number}", style) }
    }

    for _ in 0..rng.between(1, 3) {
      label =
        pick(edit rng, ["cn", "CN;lang-fr", "2.5.4.3", "ref", "version", "text", "sortResult"])
      value = pick(edit rng, ["", "Ann", "Zoë", "  indented", "a: b\r\n"])
      file.add(label, value.repeat(pick(edit rng, [1, 1, 30])), style)
    }

    file.end_record(style)
    if is_paged or rng.chance(0.3) {
      file.add("search", "2", style)
      file.add("result", "0 Success", style)
      file.add(pick(edit rng, ["ref", "text", "control", "pagedresults"]), "a note", style)
      if rng.chance(0.3) {
        file.add(pick(edit rng, ["sortResult", "SORTRESULT"]), "(0) Success", style)
      }

      if is_paged {
        estimate = pick(edit rng, ["", "estimate={count} "])
        cookie = if number < count - 1 { codec.base64(rng.bytes(8)) } else { "" }
        file.add("pagedresults", "{estimate}cookie={cookie}", style)
      }

      file.end_record(style)
    }
  }

  file
}

fn refusal_of(file: File, damaged: [u8], sound: [u8]) -> Refusal? {
  (original, edited) = if file == :original { (damaged, sound) } else { (sound, damaged) }
  _ = ldif.compare(original, edited) catch refusal { return refusal }
  none
}

// These lines are wrong anywhere inside an entry.
const bad_lines: List<(List<u8>, Problem)> = [
  (concat(["Ann Lee"]), :no_colon),
  (concat(["cn:: QW5uI"]), :bad_base64),
  (concat(["cn:< file:///ann"]), :url_value),
  (concat(["cn: Zo", [0xeb]]), :not_utf8),
  (concat(["description: it ends in a zero\u{0}"]), :stray_control),
  (concat(["full name: Ann"]), :bad_attribute),
  (concat(["member;range=0-1499: cn=Ann"]), :bad_attribute),
  (concat(["DN: dc=y"]), :second_name),
  (concat(["changeType: delete"]), :change_record),
]

test "a bad line in an entry is refused, with the number of its first part" (
  seed: u32,
  style: Style,
) {
  var rng = random.new(seed)
  sound = draw_export(style, edit rng)
  for (bad, problem) in bad_lines {
    at = pick(edit rng, sound.starts) + rng.between(1, 2)
    var damaged = sound.pieces[..at].flatten()
    line = 1 + damaged.count(byte => byte == '\n')
    exports.add_folded(edit damaged, bad, style)
    damaged.extend(sound.pieces[at..].flatten())
    for file in File.all {
      expect refusal_of(file, damaged, sound.pieces.flatten()) == Refusal { file, line, problem }
    }
  }
}

test "a file that's cut off at any byte inside a line is refused at that line" (
  seed: u32,
  style: Style,
) {
  var rng = random.new(seed)
  sound = draw_export(style, edit rng).pieces.flatten()
  file = pick(edit rng, File.all)
  var line = 1
  for at, byte in sound {
    if byte == '\n' {
      line += 1
    } else {
      expect refusal_of(file, sound[..=at], sound) == Refusal { file, line, problem: :cut_short }
    }
  }
}

// Loses, repeats or moves a line, as someone might while cutting and pasting.
fn damage_lines(edit pieces: List<List<u8>>, edit rng: Rng) {
  at = rng.below(pieces.size)
  match rng.below(5) {
    0 => pieces[at].clear()
    1 => pieces.insert(at, pick(edit rng, pieces))
    2 => pieces.swap(at, rng.below(pieces.size))
    3 => pieces.append([concat(["dn: cn=New\n"])] + pieces[at..])
    else => pieces.append(copy pieces[at..])
  }
}

const typos: List<Text> = ["\n", "\n\n", "\n ", "\r", " ", "\t", ":", ":<", "#", ";", "-", "\u{0}"]

fn damage_bytes(edit bytes: List<u8>, edit rng: Rng) {
  rest = bytes.split_off(rng.below(bytes.size + 1))
  match rng.below(7) {
    0 => if rng.chance(0.1) { bytes.clear() }  // The file is cut short, or nothing is saved.
    1 => bytes.extend(rest[min(rng.between(1, 3), rest.size)..])
    2 => bytes.extend(concat([rng.bytes(1), rest[min(1, rest.size)..]]))
    3 => bytes.push('\n')  // It's cut short, and an editor then ends its last line.
    else => bytes.extend(concat([pick(edit rng, typos), rest]))
  }
}

// Writes entries so that there's only one way to read them.
fn plain_file(entries: [Entry]) -> Text {
  var file = "version: 1\n"
  for entry in entries {
    file.add("\ndn:: {codec.base64(entry.name)}\n")
    for (label, value) in entry.fields { file.add("{label}:: {codec.base64(value)}\n") }
  }

  file
}

// Returns the problem if the file was refused.
fn check_damaged_file(seed: u32, style: Style) -> Problem? {
  var rng = random.new(seed)
  var pieces = draw_export(style, edit rng).pieces
  sound = pieces.flatten()
  has_damaged_lines = rng.chance(0.4)
  if has_damaged_lines { damage_lines(edit pieces, edit rng) }
  var damaged = pieces.flatten()
  for _ in Int(has_damaged_lines)..rng.between(1, 2) { damage_bytes(edit damaged, edit rng) }

  if damaged.is_empty() {
    expect refusal_of(:edited, damaged, sound)
      == Refusal { file: :edited, line: 1, problem: :empty_copy }
    expect ldif.compare(damaged, plain_file([])).changes.utf8_lossy() == "version: 1\n"
    return :empty_copy
  }

  entries = plain_reader.entries_of(damaged) catch fault {
    for file in File.all {
      refusal = refusal_of(file, damaged, sound) else panic("accepted, despite {fault}")
      expect (refusal.file, refusal.problem) == (file, fault.problem)
      expect fault.lines.has(refusal.line)
    }

    return fault.problem
  }

  expect ldif.compare(damaged, plain_file(entries)).changes.utf8_lossy() == "version: 1\n"
  none
}

test "a damaged file is refused or understood, as the plain reader says" (seed: u32, style: Style) {
  _ = check_damaged_file(seed, style)
}

test "the damage reaches every problem that one file can have" {
  var seen = Set<Problem?>()
  for seed in 0..2000 { seen.add(check_damaged_file(u32(seed), plain_style)) }
  expect seen.has(none)
  expect Problem.all.filter(problem => not seen.has(problem)) == [
    :ancestor_deleted,
    :ancestor_added,
    :missing_parent,
    :mixed_binary,
    :respaced_name,
    :hidden_password,
    :only_ids,
    :name_taken,
    :left_at_old_name,
    :no_naming_value,
    :split_naming,
    :early_reference,
    :rewritten_naming,
    :edited_member_of,
    :names_leaver,
    :lost_id,
    :garbled_text,
  ]
}
