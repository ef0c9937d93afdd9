// `memberOf` is never written, so a copy that edits it mustn't seem to have worked.

import random { Rng }
import /ldif { Options, compare, compare_with }
import ./answers { counts, refusal }
import ./drawing { draw_spelling, pick }
import ./samples { active_directory_group, active_directory_user, file }

const team: Text = file([active_directory_user, active_directory_group])
const in_desk: Text = "memberOf: CN=Desk,DC=x\n"

test "a copy can't drop a memberOf, or add one" {
  lines = each("", "{in_desk}memberOf: CN=Admins,DC=x\n")
  expect refusal(team, team.replace(in_desk, lines)) == (:edited, 1, :edited_member_of)
}

test "a renamed group may go by either name" {
  edited = team.replace("Desk", "Help").replace("Of: CN=Help", each("Of: CN=Help", "Of: CN=Desk"))
  expect counts(compare(team, edited)) == "+0 ~0 -0 >1"
}

test "a new entry starts in no group" {
  edited = file([team, "dn: CN=Cy,DC=x\ncn: Cy\n{in_desk}"])
  expect refusal(team, edited) == (:edited, 16, :edited_member_of)
}

const exported_groups: Text = file([
  "dn: cn=Desk\ncn: Desk\n",
  "dn: cn=Old\nentryUUID: a\ncn: Old\n",
  "dn: ou=Sales\nentryUUID: b\nou: Sales\n",
  "dn: cn=Reps,ou=Sales\ncn: Reps\n",
  "dn: cn=East,ou=Sales\nentryUUID: c\ncn: East\n",
])

fn renamed(text: Str) -> Text {
  text.replace("Old", "New").replace("Sales", "Trade").replace("East", "West")
}

// Each has all the ways to name one group. Closed is deleted, Far is in neither file, and the last
// two aren't names.
const groups: List<Text> = [
  `cn=Desk CN=\44ESK`,
  "cn=Old cn=New",
  "cn=Reps,ou=Sales cn=Reps,ou=Trade",
  "cn=East,ou=Sales cn=West,ou=Trade cn=East,ou=Trade cn=West,ou=Sales",
  "cn=Closed",
  "cn=Far CN=far",
  "cn=Far,ou=Sales cn=Far,ou=Trade",
  "Admins",
  "cn=desk,",
]

fn lines_for(chosen: [Text], edit rng: Rng) -> Text {
  var lines = (chosen + chosen.filter(_ => rng.chance(0.2))).map(group => {
    "{draw_spelling(["memberOf"], edit rng)}: {pick(edit rng, group.words().list())}\n"
  })

  rng.shuffle(edit lines)
  lines.join("")
}

test "a copy is refused just if it changes someone's groups, and memberOf is never written" (
  seed: u32,
  options: Options,
) {
  var rng = random.new(seed), faults = List<Int>()
  var original = "{exported_groups}\ndn: cn=Closed\ncn: Closed\n", edited = renamed(exported_groups)
  for i in 0..4 {
    name = "{pick(edit rng, ["Ann", "Old", "Zoe"])} {i}"
    person = "\ndn: cn={name}{pick(edit rng, ["", ",ou=Sales"])}\nentryUUID: {i}\ncn: {name}\n"
    is_new = rng.chance(0.2)
    before = groups.filter(_ => not is_new and rng.chance(0.4))
    if not is_new { original.add(person + lines_for(before, edit rng)) }
    if rng.chance(0.2) { continue }

    var after = copy before
    if rng.chance(0.15) { after.push(pick(edit rng, groups)) }
    if rng.chance(0.15) and not after.is_empty() { after.remove(rng.below(after.size)) }
    if Set.of(after) != Set.of(before) { faults.push(edited.count("\n") + 2) }
    edited.add(renamed(person) + lines_for(after, edit rng))
  }

  if faults.first() is some(line) {
    expect refusal(original, edited, options) == (:edited, line, :edited_member_of)
  } else {
    expect compare_with(original, edited, options)
      == compare_with(without_groups(original), without_groups(edited), options)
  }
}

fn without_groups(text: Str) -> Text {
  text.lines().filter(line => not line.lower_ascii().starts_with("memberof")).join("\n") + "\n"
}
