// Examples of the option that puts deletions first, and of the deletions that have to wait.

import /ldif { ChangeFiles, Options, compare, compare_with }
import ./answers { counts, refusal }
import ./records { headings }
import ./samples { ann, bob, desk, file, legal, sales }

const ann_with_mail: Text = "{ann}mail: desk@x\n"
const cy: Text = "dn: cn=Cy,ou=Sales,dc=x\ncn: Cy\nmail: desk@x\n"

fn deleting_first(original: Str, edited: Str, follows_renames: Bool = false) -> ChangeFiles {
  compare_with(original, edited, Options { follows_renames, deletions_first: true })
}

test "a leaver is deleted before a joiner takes her address" {
  files = deleting_first(ann_with_mail, cy)
  expect counts(files) == "+1 ~0 -1 >0"
  expect files.changes.utf8_lossy() == """
    version: 1

    dn: cn=Ann Lee,ou=Sales,dc=x
    changetype: delete

    dn: cn=Cy,ou=Sales,dc=x
    changetype: add
    cn: Cy
    mail: desk@x

    """

  expect files.undo.utf8_lossy() == """
    version: 1

    dn: cn=Cy,ou=Sales,dc=x
    changetype: delete

    dn: cn=Ann Lee,ou=Sales,dc=x
    changetype: add
    cn: Ann Lee
    mail: desk@x

    """

  expect headings(compare(ann_with_mail, cy).changes)
    == ["add cn=Cy,ou=Sales", "delete cn=Ann Lee,ou=Sales"]
}

test "a leaver is deleted before a colleague takes her address" {
  files = deleting_first(file([ann_with_mail, bob]), "{bob}mail: desk@x\n")
  expect headings(files.changes) == ["delete cn=Ann Lee,ou=Sales", "modify cn=Bob,ou=Sales"]
  expect headings(files.undo) == ["modify cn=Bob,ou=Sales", "add cn=Ann Lee,ou=Sales"]
  expect files.undo.contains("modify\ndelete: mail\nmail: desk@x\n-\n\n")
}

test "her group still drops her, after she's deleted" {
  files = deleting_first(file([ann_with_mail, desk]), file([cy, desk.replace("Ann Lee", "Cy")]))
  expect headings(files.changes)
    == ["delete cn=Ann Lee,ou=Sales", "add cn=Cy,ou=Sales", "modify cn=Desk"]
  expect headings(files.undo)
    == ["modify cn=Desk", "delete cn=Cy,ou=Sales", "add cn=Ann Lee,ou=Sales"]
  expect files.changes.ends_with("""
    delete: member
    member: cn=Ann Lee,ou=Sales,dc=x
    -
    add: member
    member: cn=Cy,ou=Sales,dc=x
    -

    """)
}

test "a group is deleted before its member, and a member before her unit" {
  files = deleting_first(file([sales, ann_with_mail, desk]), legal)
  expect headings(files.changes)
    == ["delete cn=Desk", "delete cn=Ann Lee,ou=Sales", "delete ou=Sales", "add ou=Legal"]
  expect headings(files.undo)
    == ["delete ou=Legal", "add ou=Sales", "add cn=Ann Lee,ou=Sales", "add cn=Desk"]
}

test "a leaver in a renamed unit is deleted, and comes back, under the export's name" {
  files = deleting_first(
    file([sales, ann_with_mail, bob]),
    file([sales, ann_with_mail]).replace("Sales", "Trade"),
  )
  expect counts(files) == "+0 ~0 -1 >1"
  expect headings(files.changes) == ["delete cn=Bob,ou=Sales", "modrdn ou=Sales"]
  expect headings(files.undo) == ["modrdn ou=Trade", "add cn=Bob,ou=Sales"]
}

test "leavers are in the order of the export's names" {
  support = legal.replace("Legal", "Support")
  files = deleting_first(file([sales, bob, support]), sales.replace("Sales", "Trade"))
  expect headings(files.undo) == ["modrdn ou=Trade", "add cn=Bob,ou=Sales", "add ou=Support"]
}

test "a leaver comes back with the export's references, even if the directory follows renames" {
  original = file([ann_with_mail, desk])
  edited = ann_with_mail.replace("Lee", "Fox")
  files = deleting_first(original, edited)
  expect headings(files.changes) == ["delete cn=Desk", "modrdn cn=Ann Lee,ou=Sales"]
  expect headings(files.undo) == ["modrdn cn=Ann Fox,ou=Sales", "add cn=Desk"]
  expect files.undo.ends_with("cn: Desk\nmember: cn=Ann Lee,ou=Sales,dc=x\n")
  expect deleting_first(original, edited, follows_renames: true) == files
}

test "the option changes nothing if there's no deletion, or the files are refused" {
  expect deleting_first(ann_with_mail, file([ann_with_mail, bob]))
    == compare(ann_with_mail, file([ann_with_mail, bob]))
  options = Options { deletions_first: each(false, true) }
  expect refusal(file([sales, ann_with_mail]), ann_with_mail, options)
    == (:edited, 1, :ancestor_deleted)
}

const moved_ann: Text = ann_with_mail.replace("Sales", "Legal")

test "a closed unit waits for an entry to move out, but its leavers don't" {
  unit = each(sales, "{sales}managedBy: cn=Bob,ou=Sales,dc=x\n")
  files = deleting_first(file([unit, ann_with_mail, bob]), file([legal, "{moved_ann}sn: Lee\n"]))
  expect counts(files) == "+1 ~1 -2 >1"
  expect headings(files.changes) == [
    "delete cn=Bob,ou=Sales",
    "add ou=Legal",
    "modrdn cn=Ann Lee,ou=Sales",
    "delete ou=Sales",
    "modify cn=Ann Lee,ou=Legal",
  ]

  expect headings(files.undo) == [
    "modify cn=Ann Lee,ou=Legal",
    "add ou=Sales",
    "modrdn cn=Ann Lee,ou=Legal",
    "delete ou=Legal",
    "add cn=Bob,ou=Sales",
  ]
}

test "a leaver that it names waits too, by the name that he has after the renames" {
  board = "dn: ou=Board,dc=x\nentryUUID: 3\nou: Board\n"
  original = file([
    "{sales}managedBy: cn=Bob,ou=Board,dc=x\n",
    ann_with_mail,
    board,
    bob.replace("Sales", "Board"),
  ])
  edited = file([moved_ann, board.replace("Board", "Chiefs")])
  follows_renames = each(false, true)
  files = deleting_first(original, edited, follows_renames)
  expect headings(files.changes) == [
    "modrdn ou=Board",
    "modrdn cn=Ann Lee,ou=Sales",
    "delete ou=Sales",
    "delete cn=Bob,ou=Chiefs",
  ]

  expect files == compare_with(original, edited, Options { follows_renames })
}
