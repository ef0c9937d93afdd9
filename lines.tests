// Describes each line as `number label=value`, with `|` after each record.
fn read_all(text: [u8]) -> Text {
  var reader = Reader.new(:edited, text), seen = ""
  while not reader.is_at_end() {
    reader.read_record(line => {
      seen.add("{line.number} {line.label.utf8_lossy()}={line.value.utf8_lossy()};")
    })

    seen.add("|")
  }

  seen
}

fn refusal_of(text: [u8]) -> Refusal? {
  _ = read_all(text) catch refusal { return refusal }
  none
}

test "blank lines separate records" {
  expect read_all("a: 1\nb:2\n\nc:   3") == "1 a=1;2 b=2;|4 c=3;|"
  expect read_all("a: 1\n\n  \n\t\nb: 2\n") == "1 a=1;|||5 b=2;|"
  expect read_all("") == ""
}

test "a file from Windows reads the same" {
  expect read_all("\u{feff}a: 1\r\n 2\r\n\r\nb: 3\r\n") == "1 a=12;|4 b=3;|"
}

test "unfolding removes just one space" {
  expect read_all("c\n n: one\n  two\n \n three\nsn: x") == "1 cn=one twothree;6 sn=x;|"
}

test "a line may be folded inside a character" {
  expect read_all(concat(["cn: Zo", [0xc3], "\n ", [0xab]])) == "1 cn=Zoë;|"
}

test "comments are left out, along with their continuations" {
  expect read_all("a: 1\n# b: 2\n c: 3\nd: #4") == "1 a=1;4 d=#4;|"
}

test "values keep their spaces and colons" {
  expect read_all("a:: ICBoaQ== \nb: hi  \nc:\nd::\ne: :<")
    == "1 a=  hi;2 b=hi  ;3 c=;4 d=;5 e=:<;|"
}

test "a bad line is refused with its number" {
  (text, line, problem) = each(
    ("a: 1\n\n b: 2", 3, Problem.stray_continuation),
    ("a: 1\n 2\nb", 3, Problem.no_colon),
    ("a:: aGk", 1, Problem.bad_base64),
    ("a:: a!k=", 1, Problem.bad_base64),
    ("a:< file:///photo.jpg", 1, Problem.url_value),
    ("# export\rdn: dc=x\rdc: x\r", 1, Problem.stray_control),
    ("a: 1\nb\u{0}:\u{0}", 2, Problem.stray_control),
  )

  expect refusal_of(text) == Refusal { file: :edited, line, problem }
}

test "text in another encoding is refused" {
  expect read_all(concat(["cn: Zo", [0xeb]])) fails Refusal { problem: :not_utf8, .. }
}

fn written(label: Str, value: [u8]) -> Text {
  var out = List<u8>()
  write(edit out, label, value)
  out.utf8_lossy()
}

test "a value is written in base64 unless it's safe as it is" {
  expect written("cn", "Ann: <Lee>") == "cn: Ann: <Lee>\n"
  expect written("cn", "") == "cn:\n"
  value = each(" a", "a ", ":a", "<a", "\ta", "a\nb: c", "a\r", "a\u{0}", "Zoë", "\u{7f}")
  expect written("cn", value) == "cn:: {codec.base64(value)}\n"
}

test "a line is folded after 76 columns" {
  full = "a".repeat(72)
  expect written("cn", full) == "cn: {full}\n"
  expect written("cn", "{full}{full}bcd e") == "cn: {full}\n {full}bcd\n  e\n"
}

fn expect_reads_back(value: [u8]) {
  text = written("cn", value)
  expect text.lines().all(line => line.size <= 76 and line.bytes.all(byte => byte is ' '..='~'))

  var reader = Reader.new(:edited, text), values = List<List<u8>>()
  reader.read_record(line => values.push(line.value))
  expect values == [copy value] and reader.is_at_end()
  expect line_survives_writing("cn", value, "sn: next\n")
}

test "any value reads back exactly" (piece: List<u8>, copies: u8) {
  expect_reads_back(piece)
  expect_reads_back(piece.repeat(copies))
}

test "every byte reads back from either end of a value, and from beside a fold" {
  for byte in 0..256 {
    for size in [0, 1, 71, 72, 73, 146, 147] {
      filler = "a".repeat(size)
      expect_reads_back(concat([[u8(byte)], filler]))
      expect_reads_back(concat([filler, [u8(byte)]]))
      expect_reads_back(concat([filler, [u8(byte)], "z"]))
    }
  }
}
