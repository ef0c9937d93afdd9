// Some attributes are reserved for the directory, which refuses a record that writes one.

import /ldif { compare }
import ./renaming { counts, refusal }

const nothing: Text = "version: 1\n"

pub const user: Text = """
  dn: CN=Ann Lee,DC=x
  cn: Ann Lee
  distinguishedName: CN=Ann Lee,DC=x
  memberOf: CN=Desk,DC=x
  name: Ann Lee
  objectGUID:: AP8=
  objectSid:: AQU=
  pwdLastSet: 133
  sAMAccountName: ann
  whenCreated: 20200101000000.0Z

  """

const ann: Text = """
  dn: cn=Ann Lee,ou=Sales,dc=x
  entryUUID: 1
  cn: Ann Lee
  name: Annie
  createTimestamp: 20200101000000Z

  """

test "a leaver comes back to Active Directory with just what it lets an addition have" {
  expect compare(user, nothing).undo.utf8_lossy()
    == "version: 1\n\ndn: CN=Ann Lee,DC=x\nchangetype: add\ncn: Ann Lee\nsAMAccountName: ann\n"
}

test "a rename by search and replace doesn't edit distinguishedName or name" {
  expect counts(compare(user, user.replace("Lee", "Fox"))) == "+0 ~0 -0 >1"
}

test "pwdLastSet can still be edited, and put back" {
  files = compare(user, user.replace("133", "0"))
  expect counts(files) == "+0 ~1 -0 >0"
  expect files.undo.ends_with("add: pwdLastSet\npwdLastSet: 133\n-\n")
}

test "without an objectGUID, name is an ordinary attribute, but createTimestamp isn't" {
  expect compare(ann, nothing).undo.ends_with("changetype: add\ncn: Ann Lee\nname: Annie\n")
  expect counts(compare(ann, ann.replace("Annie", "Nan"))) == "+0 ~1 -0 >0"
}

test "a leaver with nothing left to write is refused" {
  bare = ann.replace("cn: Ann Lee\nname: Annie\n", "")
  expect refusal(bare, nothing) == (:original, 1, :only_ids)
}
