// The directory owns `entryUUID` and `objectGUID`, and one of them is an entry's ID.

import /ldif { compare }
import /refusals { Refusal }
import ./samples { ann, bob, nothing }

const id_labels: List<Text> = ["entryUUID", "ENTRYUUID", "objectGUID", "objectguid;binary"]

test "an ID is never written" {
  with_id = "{bob}{each(id_labels)}: 1\n"
  expect compare(nothing, with_id) == compare(nothing, bob)
  expect compare(with_id, nothing) == compare(bob, nothing)
}

test "editing an ID isn't a change" {
  label = each(id_labels)
  files = compare(bob + each("", "{label}: 1\n"), bob + each("", "{label}: 9\n"))
  expect files == compare(bob, bob)
}

test "the first entry in the file to repeat an ID is blamed" {
  label = each(id_labels)
  file = ["c", "b", "a"].map(name => "dn: cn={name}\ncn: {name}\n{label}: 1\n").join("\n")
  expect compare(file, file) fails Refusal { file: :original, line: 5, problem: :duplicate_id }
  expect compare(bob, file) fails Refusal { file: :edited, line: 5, problem: :duplicate_id }
}

test "an entry can't have two values for its ID" {
  label = each(id_labels)
  file = "{bob}{label}: a\n{label.upper_ascii()}: A\n"
  expect compare(file, bob) fails Refusal { file: :original, line: 1, problem: :two_ids }
  expect compare(bob, file) fails Refusal { file: :edited, line: 1, problem: :two_ids }
}

test "a value may be given twice, and an objectGUID doesn't count beside an entryUUID" {
  with_both = "{ann}objectGUID: 7\nobjectGUID: 8\nentryUUID: 1\n"
  expect compare(nothing, "{bob}objectGUID: 7\n\n{with_both}").added == 2
}

test "an entry with only IDs may stay, but can't be added or deleted" {
  bare = "dn: cn=Ann\nentryUUID: 1\n{each("", "objectGUID: 2\n")}"
  expect compare(bare, nothing) fails Refusal { file: :original, line: 1, problem: :only_ids }
  expect compare(nothing, bare) fails Refusal { file: :edited, line: 1, problem: :only_ids }
  expect compare(bare, bare).modified == 0 and compare(bare, "{bare}cn: Ann\n").modified == 1
}

test "changetype: add is still only ignored straight after dn:" {
  expect compare(nothing, "dn: cn=Ann\nentryUUID: 1\nchangetype: add\ncn: Ann\n") fails Refusal {
    file: :edited,
    line: 3,
    problem: :change_record,
  }
}
