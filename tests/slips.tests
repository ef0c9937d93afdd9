// Edits that a directory would accept, though they don't do what staff meant.

import codec
import random
import /ldif { Options, compare }
import /refusals { Problem }
import ./answers { counts, refusal }
import ./drawing { draw_spelling, pick }
import ./samples { ann, desk, file, sales }

fn each_option() -> Options {
  Options { follows_renames: each(false, true), deletions_first: each(false, true) }
}

test "a leaver can't be left in her group" {
  kept = file([sales, desk])
  edited = each(kept, kept.replace("cn=Ann Lee,", `CN=ann\20lee, `), kept.replace("Sales", "Trade"))
  expect refusal(file([sales, ann, desk]), edited, each_option()) == (:edited, 5, :names_leaver)
}

test "a group may name someone who's in neither file" {
  edited = file([sales, desk.replace("Ann Lee,ou=Sales", "Zoe")])
  expect counts(compare(file([sales, ann, desk]), edited)) == "+0 ~1 -1 >0"
}

const account: Text = "dn: uid=desk,dc=x\n"
const anns_account: Text = "{account}entryUUID: 1\ncn: Ann\n"

test "a joiner can't take over a leaver's account" {
  edited = "{account}{each("", "entryUUID: 9\n")}cn: Cy\n"
  expect refusal(anns_account, edited, each_option()) == (:edited, 1, :lost_id)
}

test "an entry is still modified if it keeps its ID, or had none" {
  expect counts(compare(anns_account, anns_account.replace("Ann", "Cy"))) == "+0 ~1 -0 >0"
  expect counts(compare("{account}cn: Ann\n", "{account}cn: Cy\n")) == "+0 ~1 -0 >0"
}

test "a copy that only drops an ID changes nothing" {
  expect counts(compare(anns_account, "{account}cn: Ann\n")) == "+0 ~0 -0 >0"
}

// The lines that an entry may have, and the ID that they give it.
const id_lines: List<(Text, Int?)> = [
  ("", none),
  ("entryUUID: 1\n", 1),
  ("OBJECTGUID;binary: 1\n", 1),
  ("objectGUID: 9\n", 9),
  ("objectGUID: 9\nentryUUID: 1\n", 1),
]

test "an entry is refused just if it would be modified without its ID, even in a renamed unit" {
  (old_lines, old_id) = each(id_lines)
  (new_lines, new_id) = each(id_lines)
  (extra, is_edited) = each(("", false), ("entryCSN: 7\n", false), ("sn: Lee\n", true))
  unit = each("Sales", "Trade")
  options = each_option()

  person = "{sales}\ndn: cn=Ann,ou=Sales,dc=x\nmanager: cn=Zoe,ou=Sales,dc=x\n"
  edited = (person + new_lines + extra).replace("Sales", unit)
  is_modified = is_edited or (unit == "Trade" and not options.follows_renames)
  found = refusal(person + old_lines, edited, options)
  if is_modified and old_id is not none and new_id != old_id {
    expect found == (:edited, 5, :lost_id)
  } else {
    expect found is none
  }
}

const hashed: Text = "{ann}userPassword:: e1NTSEF9YWJj\n"
const typed_over: Text = "{ann}userPassword:: Welcome1\n"

test "text that's typed over base64 is refused" {
  edited = each(typed_over, "{hashed}sn:: Anderson\n")
  expect refusal(hashed, edited, each_option()) == (:edited, 1, :garbled_text)
}

test "a binary password in the export can be changed, and is put back" {
  files = compare(typed_over, hashed)
  expect counts(files) == "+0 ~1 -0 >0"
  expect files.undo.ends_with(": \{SSHA}abc\n-\nadd: userPassword\nuserPassword:: Welcome1\n-\n")
}

test "a password with one colon is set, and undone" {
  files = compare(hashed, "{ann}userPassword: Welcome1\n")
  expect counts(files) == "+0 ~1 -0 >0"
  expect files.undo.ends_with("d: Welcome1\n-\nadd: userPassword\nuserPassword: \{SSHA}abc\n-\n")
}

test "text may be in base64, and other attributes may be binary" {
  (label, value) = each(("sn", "TcO8bGxlcg=="), ("description", "AP8="))
  files = compare(hashed, "{hashed}{label}:: {value}\n")
  expect counts(files) == "+0 ~1 -0 >0"
  expect files.changes.ends_with("modify\nadd: {label}\n{label}:: {value}\n-\n")
  expect files.undo.ends_with("modify\ndelete: {label}\n{label}:: {value}\n-\n")
}

test "a rename can't bring in a binary name, but a move may keep one" {
  binary = "dn: cn=\\FF,ou=Sales,dc=x\nentryUUID: 1\ncn:: /w==\n"
  expect refusal(ann, binary, each_option()) == (:edited, 1, :garbled_text)
  expect counts(compare(binary, each(ann, binary.replace("Sales", "Trade")))) == "+0 ~0 -0 >1"
}

const text_attributes: List<Text> = ["userPassword", "cn", "sn", "givenName", "displayName"]
const other_attributes: List<Text> = ["description", "cname", "description;cn", "authPassword"]

test "a copy is refused just if it gives an entry a new name or password that isn't text" (
  seed: u32,
  options: Options,
) {
  var rng = random.new(seed), original = "", edited = "version: 1\n", faults = List<Int>()
  values = [concat(["Zoë"]), concat(["Zo", [0xeb]]), rng.bytes(rng.below(7))]
  for i in 0..4 {
    name = "{pick(edit rng, ["ann", "old", "zoe"])}{i}"
    var before = "\ndn: uid={name}\nuid: {name}\nentryUUID: {i}\nuserPassword;x-a: a\n"
    var after = before.replace("old", "new")
    (is_exported, is_copied) = (rng.chance(0.8), rng.chance(0.8))
    for attribute in text_attributes + other_attributes {
      if rng.chance(0.7) { continue }
      value = pick(edit rng, values)
      line = "{draw_spelling([attribute], edit rng)}:: {codec.base64(value)}\n"
      (was_held, is_held) = (is_exported and rng.chance(0.7), is_copied and rng.chance(0.7))
      if was_held { before.add(line) }
      if is_held { after.add(line) }
      if is_held and not was_held and text_attributes.has(attribute) and value.utf8() is none {
        faults.push(edited.count("\n") + 2)
      }
    }

    if is_exported { original.add(before) }
    if is_copied { edited.add(after) }
  }

  if faults.first() is some(line) {
    expect refusal(original, edited, options) == (:edited, line, :garbled_text)
  } else {
    expect refusal(original, edited, options) is none
  }
}

test "slips are refused in a fixed order after every other fault, wherever their entries are" {
  original = file([desk, anns_account, "dn: cn=Eve\nphoto: a\n"])
  faults = [
    ("dn: cn=Zoe\nsn:: Anderson\n", Problem.garbled_text),
    ("dn: uid=desk,dc=x\ncn: Cy\n", Problem.lost_id),
    ("dn: cn=Bob\nmanager: cn=Desk,dc=x\n", Problem.names_leaver),
    ("dn: cn=Dee\ncn: Dee\nmemberOf: cn=Desk\n", Problem.edited_member_of),
    ("dn: cn=Eve\nphoto: a\nphoto;binary: b\n", Problem.mixed_binary),
  ]

  options = each_option()
  var edited = ""
  for (entry, problem) in faults {
    line = edited.count("\n") + 1
    edited.add("{entry}\n")
    expect refusal(original, edited, options) == (:edited, line, problem)
  }
}
