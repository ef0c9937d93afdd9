// Edits that a directory would accept, though they don't do what staff meant.

import /ldif { Options, compare }
import ./renaming { counts, file, refusal }

const ann: Text = "dn: cn=Ann Lee,ou=Sales,dc=x\nentryUUID: 1\ncn: Ann Lee\n"
const sales: Text = "dn: ou=Sales,dc=x\nentryUUID: 2\nou: Sales\n"
const desk: Text = "dn: cn=Desk,dc=x\ncn: Desk\nmember: cn=Ann Lee,ou=Sales,dc=x\n"

fn each_option() -> Options {
  Options { follows_renames: each(false, true), deletions_first: each(false, true) }
}

test "a leaver can't be left in her group" {
  kept = file([sales, desk])
  edited = each(kept, kept.replace("cn=Ann Lee,", `CN=ann\20lee, `), kept.replace("Sales", "Trade"))
  expect refusal(file([sales, ann, desk]), edited, each_option()) == (:edited, 5, :names_leaver)
}

test "a group may name someone who's in neither file" {
  edited = file([sales, desk.replace("Ann Lee,ou=Sales", "Zoe")])
  expect counts(compare(file([sales, ann, desk]), edited)) == "+0 ~1 -1 >0"
}

const account: Text = "dn: uid=desk,dc=x\n"
const anns_account: Text = "{account}entryUUID: 1\ncn: Ann\n"

test "a joiner can't take over a leaver's account" {
  edited = "{account}{each("", "entryUUID: 9\n")}cn: Cy\n"
  expect refusal(anns_account, edited, each_option()) == (:edited, 1, :lost_id)
}

test "an entry is still modified if it keeps its ID, or had none" {
  expect counts(compare(anns_account, anns_account.replace("Ann", "Cy"))) == "+0 ~1 -0 >0"
  expect counts(compare("{account}cn: Ann\n", "{account}cn: Cy\n")) == "+0 ~1 -0 >0"
}

test "a copy that only drops an ID changes nothing" {
  expect counts(compare(anns_account, "{account}cn: Ann\n")) == "+0 ~0 -0 >0"
}
