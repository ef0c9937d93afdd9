// Why unfolding and decoding undo encoding and folding.

part of lines

spec fn first_part(text: [u8]) -> [u8] {
  part = text.cut('\n').0
  part.strip_suffix("\r") else part
}

spec fn after_part(text: [u8]) -> [u8] { text.cut('\n').1 else [] }

// What the continuations at the start of a text add to the line before them.
spec fn continued(text: [u8]) -> List<u8> {
  decreases text.size

  if text.first() == ' ' { first_part(text[1..]) + continued(after_part(text[1..])) } else { [] }
}

spec fn after_continuations(text: [u8]) -> [u8] {
  decreases text.size

  if text.first() == ' ' { after_continuations(after_part(text[1..])) } else { text }
}

proof fn base64_is_printable(value: [u8]) {
  claim codec.is_alphanumeric_or(codec.standard_base64_of(value), "+/=")
}

proof fn base64_reads_back(value: [u8]) {
  claim is_plain(value)
    or codec.base64_decoded_strict(value_bytes(value)[1..].trim(), codec.base64_standard) == value

  base64_is_printable(value)
  codec.base64_round_trip(value, codec.base64_standard)
}

proof fn part_reads_back(part: [u8], following: [u8]) {
  require is_printable(part)

  claim first_part(part + "\n" + following) == part
  claim after_part(part + "\n" + following) == following
}

proof fn continuations_read_back(overflow: [u8], following: [u8]) {
  require is_printable(overflow), following.first() != ' '
  decreases overflow.size

  claim continued(continuations(overflow) + following) == overflow
  claim after_continuations(continuations(overflow) + following) == following

  if not overflow.is_empty() {
    end = min(overflow.size, 75)
    later = continuations(overflow[end..]) + following
    part_reads_back(overflow[..end], later)
    continuations_read_back(overflow[end..], following)
  }
}

proof fn folds_read_back(label: [u8], value: [u8], following: [u8]) {
  require is_label(label), following.first() != ' '

  spec text = line_bytes(label, value) + following
  spec line = label + ":" + value_bytes(value)
  claim text.first() == label[0] and first_part(text).first() == label[0]
  claim first_part(text) + continued(after_part(text)) == line
  claim after_continuations(after_part(text)) == following
  claim is_printable(line) and line.find(':') == label.size

  base64_is_printable(value)
  end = min(line.size, 76)
  part_reads_back(line[..end], continuations(line[end..]) + following)
  continuations_read_back(line[end..], following)
}
