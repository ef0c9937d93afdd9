// Examples of renames and moves, and of the mistakes in them that are refused.

import /ldif { Options, compare, compare_with }
import /refusals { Refusal }
import ./answers { counts, refusal }
import ./records { headings }
import ./samples { ann, bob, desk, file, legal, sales, without_anns_id }

const lee: Text = "{ann}sn: Lee\n"
const fox: Text = lee.replace("Lee", "Fox")
const trade: Text = sales.replace("Sales", "Trade")

const new_surname = """
  version: 1

  dn: cn=Ann Lee,ou=Sales,dc=x
  changetype: modrdn
  newrdn: cn=Ann Fox
  deleteoldrdn: 1

  dn: cn=Ann Fox,ou=Sales,dc=x
  changetype: modify
  delete: sn
  sn: Lee
  -
  add: sn
  sn: Fox
  -

  """

const old_surname = """
  version: 1

  dn: cn=Ann Fox,ou=Sales,dc=x
  changetype: modify
  delete: sn
  sn: Fox
  -
  add: sn
  sn: Lee
  -

  dn: cn=Ann Fox,ou=Sales,dc=x
  changetype: modrdn
  newrdn: cn=Ann Lee
  deleteoldrdn: 1

  """

test "a new surname is a rename, and a modification for what's left" {
  id = each("entryUUID: 1", "objectGUID:: AP8=")
  files = compare(lee.replace("entryUUID: 1", id), fox.replace("entryUUID: 1", id))
  expect counts(files) == "+0 ~1 -0 >1"
  expect files.changes.utf8_lossy() == new_surname and files.undo.utf8_lossy() == old_surname
}

test "an old naming value may be kept" {
  files = compare(lee, "{fox}cn: Ann Lee\n")
  expect files.changes.utf8_lossy() == new_surname.replace("deleteoldrdn: 1", "deleteoldrdn: 0")
  expect files.undo.utf8_lossy() == old_surname
}

test "no rename is guessed without an ID in both files" {
  expect counts(compare(each(lee, without_anns_id(lee)), without_anns_id(fox))) == "+1 ~0 -1 >0"
}

test "her group is modified, or put back as the export had it" {
  expect counts(compare(file([lee, desk]), file([fox, desk.replace("Lee", "Fox")])))
    == "+0 ~2 -0 >1"

  files = compare(file([lee, desk]), fox)
  expect counts(files) == "+0 ~1 -1 >1"
  expect files.undo.starts_with("version: 1\n\n{desk.replace("cn: ", "changetype: add\ncn: ")}\n")
}

test "the entries of a renamed unit go along, with or without IDs" {
  person = each(lee, without_anns_id(lee))
  cy = "dn: cn=Cy,ou=Trade,dc=x\ncn: Cy\n"
  files = compare(file([sales, person, bob]), file([trade, person.replace("Sales", "Trade"), cy]))
  expect headings(files.changes)
    == ["modrdn ou=Sales", "add cn=Cy,ou=Trade", "delete cn=Bob,ou=Trade"]
  expect headings(files.undo) == ["add cn=Bob,ou=Trade", "delete cn=Cy,ou=Trade", "modrdn ou=Trade"]
}

test "a new group waits for the unit of a member who goes along" {
  files = compare(file([sales, lee]), file([sales, lee, desk]).replace("Sales", "Trade"))
  expect headings(files.changes) == ["modrdn ou=Sales", "add cn=Desk"]
}

test "a group in a renamed unit is still deleted before its member" {
  group = "dn: cn=All,ou=Sales,dc=x\nmember: cn=Bob,ou=Sales,dc=x\n"
  expect headings(compare(file([sales, group, bob]), trade).changes)
    == ["modrdn ou=Sales", "delete cn=All,ou=Trade", "delete cn=Bob,ou=Trade"]
}

test "an entry leaves a renamed unit by the name that it has at its turn" {
  (unit, expected) = each(
    ("Legal", ["modrdn cn=Ann Lee,ou=Sales", "modrdn ou=Sales"]),
    ("Works", ["modrdn ou=Sales", "modrdn cn=Ann Lee,ou=Trade"]),
  )

  files = compare(file([sales, lee]), file([trade, lee.replace("Sales", unit)]))
  expect headings(files.changes).join("; ") == expected.join("; ")
}

const two_values: Text = "dn: cn=a+uid=7,dc=x\nentryUUID: 1\ncn: a\nuid: 7\n"

test "one of two naming values may change" {
  files = compare(two_values, "dn: cn=b+uid=7,dc=x\nentryUUID: 1\ncn: b\nuid: 7\n")
  expect counts(files) == "+0 ~0 -0 >1"
  expect files.changes.ends_with("newrdn: cn=b+uid=7\ndeleteoldrdn: 1\n")
  expect files.undo.ends_with("newrdn: cn=a+uid=7\ndeleteoldrdn: 1\n")
}

test "a lost ID, another ID or a new spelling isn't a rename" {
  edited = each(
    without_anns_id(lee),
    lee.replace("UUID: 1", "UUID: 9"),
    lee.replace("cn=Ann Lee", `CN=ann\20lee`),
  )
  expect compare(lee, edited) == compare(lee, lee)
}

test "an entry moves from a closed unit to a new one" {
  files = compare(file([sales, lee]), file([legal, lee, desk]).replace("Sales", "Legal"))
  expect headings(files.changes)
    == ["add ou=Legal", "modrdn cn=Ann Lee,ou=Sales", "add cn=Desk", "delete ou=Sales"]
  expect headings(files.undo)
    == ["add ou=Sales", "delete cn=Desk", "modrdn cn=Ann Lee,ou=Legal", "delete ou=Legal"]
  expect files.changes.contains(
    "newrdn: cn=Ann Lee\ndeleteoldrdn: 1\nnewsuperior: ou=Legal,dc=x\n\n"
  )
  expect files.undo.contains("dn: ou=Sales,dc=x\nchangetype: add\nou: Sales\n\n")
}

test "a rename may change only spacing" {
  expect counts(compare(lee, lee.replace("Ann ", "Ann  "))) == "+0 ~0 -0 >1"
}

test "a name can't pass to another entry with new spacing" {
  spaced = without_anns_id(fox).replace("Ann ", "Ann  ")
  expect refusal(file([lee, spaced]), fox) == (:edited, 1, :respaced_name)
  expect refusal(fox, file([lee, spaced])) == (:edited, 6, :respaced_name)
}

test "the old refusals allow for a rename above" {
  original = file([sales, bob])
  edited = original.replace("Sales", "Trade")
  expect refusal(original, edited.replace("=Bob", `=Bob\20`)) == (:edited, 5, :respaced_name)
  expect refusal(original, "{edited}userPassword: new\n") == (:edited, 5, :hidden_password)
  expect refusal(original, "{edited}cn;binary: Rob\n") == (:edited, 5, :mixed_binary)

  orphan = edited.replace("cn=Bob", "cn=Pen,cn=Bob")
  expect refusal(original, orphan) == (:edited, 5, :ancestor_deleted)
  expect refusal(orphan, original) == (:original, 5, :ancestor_added)
}

test "a renamed entry can't gain a password" {
  expect refusal(lee, "{fox}userPassword: new\n") == (:edited, 1, :hidden_password)
}

test "an entry can't move to or from a skipped level, but a unit that moves may have one" {
  gap = file([legal, lee.replace("Sales", "East,ou=Legal")])
  expect refusal(lee, gap) == (:edited, 4, :missing_parent)
  expect refusal(gap, lee) == (:original, 4, :missing_parent)

  moved =
    file([legal, sales, bob.replace("Bob,", "Bob,ou=East,")]).replace("Sales,", "Sales,ou=Legal,")
  expect counts(compare(sales, moved)) == "+2 ~0 -0 >1"
  expect counts(compare(moved, sales)) == "+0 ~0 -2 >1"
}

test "the copy can't leave an entry or a reference at or under an old name" {
  options = Options { follows_renames: each(false, true) }
  expect refusal(file([lee, desk]), file([fox, desk]), options) == (:edited, 6, :left_at_old_name)

  left = each(lee, without_anns_id(lee), desk)
  expect refusal(file([sales, left]), file([trade, left]), options)
    == (:edited, 5, :left_at_old_name)
}

test "a name is still an old one if only its unit has been changed" {
  edited = file([sales, fox, desk]).replace("Sales", "Trade")
  expect refusal(file([sales, lee, desk]), edited) == (:edited, 10, :left_at_old_name)
}

test "a unit can't take the name of one that the export only implies" {
  expect refusal(file([trade, bob]), each(sales, file([sales, bob])))
    == (:original, 5, :ancestor_added)
}

test "the refusal for a name that's in use doesn't say that a renamed unit is added" {
  original = file([sales, bob.replace("Sales", "Trade")])
  expected = Refusal { file: :original, line: 5, problem: :ancestor_added }
  expect compare(original, original.replace("Sales", "Trade")) fails expected
  expect not expected.message().contains("adds")
}

test "the refusal for new spacing doesn't say that a renamed entry is deleted" {
  expected = Refusal { file: :edited, line: 5, problem: :respaced_name }
  edited = file([fox.replace("sn: Fox\n", ""), "dn: cn=Ann  Lee,ou=Sales,dc=x\ncn: x\n"])
  expect compare(lee.replace("sn: Lee\n", ""), edited) fails expected
  expect not expected.message().contains("deletes")
}

test "a renamed entry has to have its naming values, byte for byte" {
  mistaken = each(
    lee.replace("=Ann Lee", "=Ann Fox"),
    fox.replace(": Ann", ": ann"),
    fox.replace("cn:", "cn;x:"),
  )
  expect refusal(lee, mistaken) == (:edited, 1, :no_naming_value)
  expect refusal(mistaken, lee) == (:original, 1, :no_naming_value)
}

test "an entry that only goes along needn't have its naming values" {
  original = file([sales, lee.replace("cn: Ann Lee\n", "")])
  expect counts(compare(original, original.replace("Sales", "Trade"))) == "+0 ~0 -0 >1"
}

test "a new entry can't share an ID with the one that it was copied from" {
  expect refusal(lee, file([lee, fox])) == (:edited, 6, :duplicate_id)
}

test "a name can't change hands, even inside a renamed unit" {
  other = fox.replace("UUID: 1", "UUID: 3")
  swapped = file([lee.replace("UUID: 1", "UUID: 3"), fox])
  edited = each(swapped, fox, file([without_anns_id(lee), lee.replace("Lee", "Ray")]))
  expect refusal(file([lee, other]), edited) == (:edited, 1, :name_taken)
  expect refusal(file([sales, lee, other]), file([sales, edited]).replace("Sales", "Trade"))
    == (:edited, 5, :name_taken)
}

test "a rename can't keep one old naming value and drop another, in either direction" {
  one_value = "dn: cn=b,dc=x\nentryUUID: 1\ncn: b\nuid: 7\n"
  expect refusal(two_values, one_value) == (:edited, 1, :split_naming)
  expect refusal(one_value, two_values) == (:edited, 1, :split_naming)
}

test "an ID that's a naming value is kept, as after a clash between replicas" {
  files = compare(lee.replace("dn: ", "dn: entryUUID=1+"), lee)
  expect counts(files) == "+0 ~0 -0 >1" and files.changes.ends_with("deleteoldrdn: 0\n")
}

test "the root can't be renamed, and no entry can become it or move under itself" {
  other = sales.replace("ou=Sales,dc=x", each("", "ou=Sales,ou=Sales,dc=x"))
  expect refusal(sales, other) is not none and refusal(other, sales) is not none
}

const following = Options { follows_renames: true }

test "a reference that the directory rewrites isn't written, however the copy spells it" {
  member = each("cn=Ann Fox,", "CN=Ann Fox, ")
  files =
    compare_with(file([lee, desk]), file([fox, desk.replace("cn=Ann Lee,", member)]), following)
  expect files == compare(lee, fox)
}

test "a rewritten reference is deleted, and put back, by its new name" {
  member = "member: cn=Ann Fox,ou=Sales,dc=x"
  deleted = compare_with(file([lee, desk]), fox, following)
  expect counts(deleted) == "+0 ~1 -1 >1"
  expect deleted.undo.starts_with(
    "version: 1\n\ndn: cn=Desk,dc=x\nchangetype: add\ncn: Desk\n{member}\n\n"
  )

  promoted = compare_with(
    file([lee, desk]),
    file([fox, desk.replace("member: cn=Ann Lee", "owner: cn=Ann Fox")]),
    following,
  )
  expect promoted.changes.contains("delete: member\n{member}\n-\nadd: owner\n")
  expect promoted.undo.contains("add: member\n{member}\n-\n")
}

test "a reference that's already at a new name is only refused if the directory follows renames" {
  original = file([sales, lee, desk.replace("Lee,ou=Sales", each("Fox,ou=Sales", "Ray,ou=Trade"))])
  edited = file([sales, fox]).replace("Sales", "Trade")
  expect refusal(original, edited, following) == (:original, 10, :early_reference)
  expect refusal(original, edited) is none
}

test "a reference that isn't rewritten is still compared byte for byte" {
  twice = "{desk}member: CN=Ann Lee,ou=Sales,dc=x\n"
  expect counts(compare_with(desk, twice, following)) == "+0 ~1 -0 >0"
  files = compare_with(lee, file([lee, twice]).replace("Lee", "Fox"), following)
  expect files.changes.utf8_lossy().count("member: ") == 2
}

test "a move that changes a naming value's case needs no modification" {
  files = compare(lee, lee.replace("Ann", "ANN").replace("Sales", "Legal"))
  expect counts(files) == "+0 ~0 -0 >1"
  expect files.changes.ends_with(
    "newrdn: cn=ANN Lee\ndeleteoldrdn: 1\nnewsuperior: ou=Legal,dc=x\n"
  )
  expect files.undo.ends_with("newrdn: cn=Ann Lee\ndeleteoldrdn: 1\nnewsuperior: ou=Sales,dc=x\n")
}

test "a rename can't add or drop a naming value that another rename rewrites" {
  plain = file([lee, "{desk}entryUUID: 3\n"])
  named = plain.replace("cn=Desk", `member="cn=Ann Lee,ou=Sales,dc=x"`).replace("Lee", "Fox")
  expect refusal(plain, named, following) == (:edited, 6, :rewritten_naming)
  expect refusal(named, plain, following) == (:original, 6, :rewritten_naming)
  expect refusal(plain, named) is none
}
