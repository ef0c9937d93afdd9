import ./checks
import ./comparisons { Comparison }
import ./refusals { Refusal }
import ./tests/words { directory_of }

fn Plan.steps(self) -> Text {
  (
    @arriving.map(step => "+{step.entry.name.text}")
      + @modified.map(entry => "~{entry.name.text}")
      + @leaving.map(step => "-{step.entry.name.text}")
  ).join(" ")
}

fn plan_for(comparison: Comparison) -> Plan {
  Plan.between(comparison.original, comparison.edited, comparison.forward, comparison.leaver_keys)
}

// Returns the steps of the changes, and of their reversal.
fn steps_between(before: Str, after: Str) -> (Text, Text) {
  original = directory_of(:original, "description", before)
  edited = directory_of(:edited, "description", after)
  comparison = Comparison.of(original, edited)
  checks.refuse_faults(comparison)
  plan = plan_for(comparison)
  (plan.steps(), plan.reversed().steps())
}

test "parents are added first and deleted last, whatever the files' order" {
  (changes, undo) =
    steps_between("ou=a cn=1,ou=a o=x/red o=y/red", "o=y/blue cn=2,ou=b ou=b o=x/blue")
  expect changes == "+ou=b +cn=2,ou=b ~o=x ~o=y -cn=1,ou=a -ou=a"
  expect undo == "+ou=a +cn=1,ou=a ~o=y ~o=x -cn=2,ou=b -ou=b"
}

test "a new spelling of a name isn't a step" {
  expect steps_between(`cn=a\,b`, `CN=a\2cb`) == ("", "")
  expect steps_between(`cn=a\,b/red`, `CN=a\2cb/blue`) == (`~cn=a\,b`, `~cn=a\,b`)
}

test "an export needn't include the parents of its entries" {
  expect steps_between("cn=1,ou=a", "cn=2,ou=b").0 == "+cn=2,ou=b -cn=1,ou=a"
}

test "an escaped comma doesn't make a child" {
  expect steps_between(`ou=a cn=1\,ou=a`, `cn=1\,ou=a`).0 == "-ou=a"
}

test "an entry can't be deleted from above one that stays or is new" {
  expect steps_between(
    "o=x ou=a cn=1,ou=a",
    each("o=x cn=1,ou=a", "o=x cn=2,cn=3,ou=a"),
  ) fails Refusal { file: :edited, line: 4, problem: :ancestor_deleted }
}

test "an entry can't be added above one that exists" {
  expect steps_between("cn=1,ou=a", each("ou=a cn=1,ou=a", "ou=a")) fails Refusal {
    file: :original,
    line: 1,
    problem: :ancestor_added,
  }
}

test "a subtree can't be added or deleted with a level left out" {
  subtree = "o=x ou=a ou=1,ou=a cn=3,ou=2,ou=a"
  expect steps_between("", subtree) fails Refusal {
    file: :edited,
    line: 10,
    problem: :missing_parent,
  }

  expect steps_between(subtree, "") fails Refusal {
    file: :original,
    line: 10,
    problem: :missing_parent,
  }
}

test "a level may be left out under an entry that stays" {
  expect steps_between("ou=a cn=1,ou=2,ou=a", "ou=a cn=3,ou=2,ou=a").0
    == "+cn=3,ou=2,ou=a -cn=1,ou=2,ou=a"
}

test "a stray space in a parent's name is blamed, and not the child that it leaves behind" {
  expect steps_between("ou=a cn=1,ou=a", `cn=1,ou=a ou=a\20`) fails Refusal {
    file: :edited,
    line: 4,
    problem: :respaced_name,
  }
}

test "a name may be added or deleted beside one that stays, whatever their spacing" {
  expect steps_between("ou=a", `ou=a ou=a\20`) == (`+ou=a\20`, `-ou=a\20`)
  expect steps_between(`ou=a ou=a\20`, "ou=a") == (`-ou=a\20`, `+ou=a\20`)
}

test "several plans are undone from the last to the first" {
  first = directory_of(:original, "description", "ou=a")
  second = directory_of(:edited, "description", "ou=b")
  third = directory_of(:edited, "description", "ou=b/red ou=c")
  comparisons = [Comparison.of(first, second), Comparison.of(second, third)]
  in_turn = [plan_for(comparisons[0]), plan_for(comparisons[1])]
  expect in_turn.map(plan => plan.steps()) == ["+ou=b -ou=a", "+ou=c ~ou=b"]
  expect reversal_of(in_turn).map(plan => plan.steps()) == ["~ou=b -ou=c", "+ou=a -ou=b"]
}
