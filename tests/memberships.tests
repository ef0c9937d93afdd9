// `memberOf` is never written, so a copy that edits it mustn't seem to have worked.

import /ldif { compare }
import ./renaming { counts, file, refusal }
import ./reserved { user }

const team: Text = file([user, "dn: CN=Desk,DC=x\ncn: Desk\nobjectGUID:: AP4=\n"])
const in_desk: Text = "memberOf: CN=Desk,DC=x\n"

test "a copy can't drop a memberOf, or add one" {
  lines = each("", "{in_desk}memberOf: CN=Admins,DC=x\n")
  expect refusal(team, team.replace(in_desk, lines)) == (:edited, 1, :edited_member_of)
}

test "a renamed group may go by either name" {
  edited = team.replace("Desk", "Help").replace("Of: CN=Help", each("Of: CN=Help", "Of: CN=Desk"))
  expect counts(compare(team, edited)) == "+0 ~0 -0 >1"
}

test "a new entry starts in no group" {
  edited = file([team, "dn: CN=Cy,DC=x\ncn: Cy\n{in_desk}"])
  expect refusal(team, edited) == (:edited, 16, :edited_member_of)
}
