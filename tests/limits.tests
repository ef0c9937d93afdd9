// Examples of the limits that README.md warns of. These answers may surprise, but they're meant.

import /ldif { Options, compare, compare_with }
import ./answers { counts, refusal }
import ./records { headings }
import ./samples { active_directory_group, ann, bob, desk, file }

const fox: Text = ann.replace("Lee", "Fox")
const deleting_first = Options { deletions_first: true }

test "with deletions first, a mistyped name is deleted before its addition can fail" {
  edited = bob.replace("ou=Sales", "ou=Sale")
  expect headings(compare(bob, edited).changes) == ["add cn=Bob,ou=Sale", "delete cn=Bob,ou=Sales"]
  expect headings(compare_with(bob, edited, deleting_first).changes)
    == ["delete cn=Bob,ou=Sales", "add cn=Bob,ou=Sale"]
}

test "an edited ID turns a rename into an addition and a deletion" {
  expect counts(compare(ann, fox.replace("UUID: 1", "UUID: 1 "))) == "+1 ~0 -1 >0"

  guid = "objectGUID:: AP8=\n"
  expect counts(compare(ann + guid, fox.replace("entryUUID: 1\n", guid))) == "+1 ~0 -1 >0"
  expect counts(compare(ann + guid, fox)) == "+0 ~0 -0 >1"
}

test "someone may gain an address before the one who has it loses it" {
  mail = "mail: desk@x\n"
  options = Options { deletions_first: each(false, true) }
  files = compare_with(file([ann, bob + mail]), file([ann + mail, bob]), options)
  expect headings(files.changes) == ["modify cn=Ann Lee,ou=Sales", "modify cn=Bob,ou=Sales"]
}

test "a hidden value of an attribute that's replaced whole is lost" {
  fax = "facsimileTelephoneNumber"
  files = compare(bob, "{bob}{fax}: 1\n")
  start = "version: 1\n\ndn: cn=Bob,ou=Sales,dc=x\nchangetype: modify\nreplace: {fax}\n"
  expect files.changes.utf8_lossy() == "{start}{fax}: 1\n-\n"
  expect files.undo.utf8_lossy() == "{start}-\n"
}

test "a copy of one blank line or comment deletes everything" {
  expect counts(compare(file([ann, bob]), each("\n", "# saved\n"))) == "+0 ~0 -2 >0"
}

test "a stray leading space joins a line to the one above, which may be a comment" {
  joined = compare(bob, "{bob} mail: b@x\n")
  expect joined.changes.ends_with("delete: cn\ncn: Bob\n-\nadd: cn\ncn: Bobmail: b@x\n-\n")
  expect counts(compare(bob, "{bob}# new\n mail: b@x\n")) == "+0 ~0 -0 >0"
}

test "the case of a name is folded one character at a time" {
  (exported, copied, expected) = each(
    ("Weiß", "WEIß", "+0 ~0 -0 >0"),
    ("Weiß", "WEISS", "+1 ~0 -1 >0"),
    ("Yıldız", "YILDIZ", "+1 ~0 -1 >0"),
  )

  files = compare("dn: cn={exported},dc=x\nsn: a\n", "dn: cn={copied},dc=x\nsn: a\n")
  expect counts(files) == expected
}

test "the reversal puts a reference back before the rename that restores its name" {
  original = file([ann, desk])
  files = compare(original, original.replace("Lee", "Fox"))
  expect counts(files) == "+0 ~1 -0 >1"
  expect headings(files.undo) == ["modify cn=Desk", "modrdn cn=Ann Fox,ou=Sales"]
  expect files.undo.contains("add: member\nmember: cn=Ann Lee,ou=Sales,dc=x\n-\n")
  expect files.undo.ends_with("newrdn: cn=Ann Lee\ndeleteoldrdn: 1\n")
}

test "someone leaves a group by its member line, and her memberOf has to stay as it was" {
  member_of = "memberOf: CN=Desk,DC=x\n"
  user = "dn: CN=Ann,DC=x\ncn: Ann\n{member_of}objectGUID:: AP8=\n"
  emptied = active_directory_group
  original = file([user, emptied.replace("objectGUID", "member: CN=Ann,DC=x\nobjectGUID")])

  expect headings(compare(original, file([user, emptied])).changes) == ["modify CN=Desk,DC=x"]
  expect refusal(original, file([user.replace(member_of, ""), emptied]))
    == (:edited, 1, :edited_member_of)

  files = compare(original, emptied)
  expect headings(files.changes) == ["modify CN=Desk,DC=x", "delete CN=Ann,DC=x"]
  expect headings(files.undo) == ["add CN=Ann,DC=x", "modify CN=Desk,DC=x"]
  expect files.undo.contains("changetype: add\ncn: Ann\n\n")
  expect files.undo.ends_with("modify\nadd: member\nmember: CN=Ann,DC=x\n-\n")
}
