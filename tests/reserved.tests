// Some attributes are reserved for the directory, which refuses a record that writes one.

import random { Rng }
import /ldif { Options, compare, compare_with }
import ./answers { counts, refusal }
import ./drawing { draw_spelling, pick }
import ./reorganizing/authors { draw_texts }
import ./samples { active_directory_user, ann, nothing }

const annie: Text = "{ann}name: Annie\ncreateTimestamp: 20200101000000Z\n"

test "a leaver comes back to Active Directory with just what it lets an addition have" {
  expect compare(active_directory_user, nothing).undo.utf8_lossy()
    == "version: 1\n\ndn: CN=Ann Lee,DC=x\nchangetype: add\ncn: Ann Lee\nsAMAccountName: ann\n"
}

test "a rename by search and replace doesn't edit distinguishedName or name" {
  expect counts(compare(active_directory_user, active_directory_user.replace("Lee", "Fox")))
    == "+0 ~0 -0 >1"
}

test "pwdLastSet can still be edited, and put back" {
  files = compare(active_directory_user, active_directory_user.replace("133", "0"))
  expect counts(files) == "+0 ~1 -0 >0"
  expect files.undo.ends_with("add: pwdLastSet\npwdLastSet: 133\n-\n")
}

test "without an objectGUID, name is an ordinary attribute, but createTimestamp isn't" {
  expect compare(annie, nothing).undo.ends_with("changetype: add\ncn: Ann Lee\nname: Annie\n")
  expect counts(compare(annie, annie.replace("Annie", "Nan"))) == "+0 ~1 -0 >0"
}

test "a leaver with nothing left to write is refused" {
  bare = annie.replace("cn: Ann Lee\nname: Annie\n", "")
  expect refusal(bare, nothing) == (:original, 1, :only_ids)
}

const reserved_everywhere: List<Text> = [
  "createTimestamp", "modifyTimestamp", "creatorsName", "modifiersName", "entryDN", "entryCSN",
  "structuralObjectClass", "subschemaSubentry", "hasSubordinates", "numSubordinates",
  "pwdChangedTime",
]

const reserved_by_active_directory: List<Text> = [
  "name", "distinguishedName", "objectSid", "instanceType", "whenCreated", "whenChanged",
  "uSNCreated", "uSNChanged", "sAMAccountType", "badPwdCount", "badPasswordTime", "lastLogon",
  "lastLogoff", "lastLogonTimestamp", "logonCount", "dSCorePropagationData", "directReports",
  "managedObjects",
]

const only_edited: List<Text> = ["pwdLastSet", "lockoutTime", "primaryGroupID"]
const lookalikes: List<Text> = ["names", "memberOfClub", "description;name", "pwdLastSetBy"]

// One objectGUID is enough, even if it isn't its entry's ID.
const domain: Text = "\ndn: dc=x\ndc: x\nentryUUID: x\nOBJECTGUID;binary:: AP8=\n"

// Gives each entry of a drawn file some more lines.
fn with_lines(file: Str, next_lines: fn() -> Text) -> Text {
  var out = ""
  for line in file.lines() {
    out.add("{line}\n")
    if line == "objectClass: top" { out.add(next_lines()) }
  }

  out
}

fn with_drawn_values(file: Str, labels: [Text], edit rng: Rng) -> Text {
  with_lines(file, () => {
    List.filled_by(rng.below(4), _ => "{pick(edit rng, labels)}: {rng.below(3)}\n").join("")
  })
}

test "the files are just what they'd be without the reserved values" (seed: u32, options: Options) {
  var rng = random.new(seed)
  (original, edited) = draw_texts(seed)
  for (ending, attributes) in [
    ("", reserved_everywhere),
    (domain, reserved_everywhere + reserved_by_active_directory),
  ] {
    labels = List.filled_by(20, _ => draw_spelling(attributes, edit rng))
    before = with_drawn_values(original, labels, edit rng) + ending
    after = with_drawn_values(edited, labels, edit rng) + ending
    expect compare_with(before, after, options) == compare_with(original, edited, options)
  }
}

fn without_added_values(file: Str, label: Str) -> Text {
  var out = "", is_addition = false
  for line in file.lines() {
    if line.starts_with("changetype: ") { is_addition = line == "changetype: add" }
    if not (is_addition and line.starts_with("{label}: ")) { out.add("{line}\n") }
  }

  out
}

test "any other attribute is written as roomNumber is, unless an addition can't have it" (
  seed: u32,
  options: Options,
) {
  var rng = random.new(seed)
  (original, edited) = draw_texts(seed)
  before = with_drawn_values(original, ["roomNumber"], edit rng)
  after = with_drawn_values(edited, ["roomNumber"], edit rng)
  usual = compare_with(before, after, options)
  for (ending, attributes) in [
    ("", reserved_by_active_directory + only_edited),
    (domain, lookalikes),
    (domain, only_edited),
  ] {
    label = draw_spelling(attributes, edit rng)
    files = compare_with(
      before.replace("roomNumber", label) + ending,
      after.replace("roomNumber", label) + ending,
      options,
    )

    for (written, model) in [(files.changes, usual.changes), (files.undo, usual.undo)] {
      var expected = model.utf8_lossy().replace("roomNumber", label)
      if attributes == only_edited { expected = without_added_values(expected, label) }
      expect written.utf8_lossy() == expected
    }
  }
}

test "an objectGUID that's only in the copy reserves nothing" {
  files = compare(nothing, "dn: cn=Cy\nname: Cy\nobjectGUID: 1\npwdLastSet: 0\n")
  expect files.changes.ends_with("add\nname: Cy\npwdLastSet: 0\n")
}

test "an entry with nothing that an addition can have may stay, but can't be added or deleted" {
  label = each(reserved_everywhere + reserved_by_active_directory + only_edited + ["memberOf"])
  bare = "dn: cn=Ann\n{label}: 1\n{domain}"
  expect refusal(bare, domain) == (:original, 1, :only_ids)
  expect refusal(domain, bare) == (:edited, 1, :only_ids)
  expect compare(bare, bare) == compare(nothing, nothing)
}

test "an entry that's named by a reserved attribute is renamed, and needs no modification" {
  named = "dn: name=Lee\nname: Lee\nobjectGUID: 1\n"
  files = compare(named, named.replace("Lee", "Fox").replace("name", each("name", "cn")))
  expect counts(files) == "+0 ~0 -0 >1"
  expect files.changes.ends_with("deleteoldrdn: 1\n") and files.undo.ends_with("deleteoldrdn: 1\n")
}
