import ./tests/records { headings }
import ./tests/samples { ann, without_anns_id }

expect same_name(`cn=Lee\, Ann,dc=example`, `CN=Lee\2c Ann, DC=example`) == true
expect same_name(`cn=Lee\, Ann,dc=example`, `cn=Lee,dc=example`) == false
expect same_name(`cn=Lee, Ann,dc=example`, `cn=Lee,dc=example`) is none

const export_text = """
  version: 1

  # Staff
  dn: cn=Lee\\, Ann,ou=People,dc=example
  cn: Lee, Ann
  description:: ICBpbmRlbnRlZA==
  jpegPhoto:: /9j/AA==

  dn: ou=Temps,dc=example
  ou: Temps

  dn: cn=Bob,ou=Temps,
   dc=example
  cn: Bob
  objectGUID:: AAr/IA==

  dn: cn=Desk,dc=example
  member: cn=Lee\\, Ann,ou=People,dc=example
  member: cn=Bob,ou=Temps,dc=example

  """

const edited_text = """
  dn: cn=Desk,dc=example
  member: cn=Zoë,ou=Interns,dc=example
  member: cn=Lee\\, Ann,ou=People,dc=example

  dn: cn=Zoë,ou=Interns,dc=example
  cn: Zoë
  sn: Ray
  CN: Zoe
  cn: Zoe

  dn: ou=Interns,dc=example
  ou: Interns

  dn: cn="Lee, Ann", ou=People, dc=example
  cn: Lee, Ann
  description: indented
  mail: ann@example.com

  """

test "the changes add, then modify, then delete" {
  files = compare(export_text, edited_text)
  expect (files.added, files.modified, files.deleted) == (2, 2, 2)
  expect files.changes.utf8_lossy() == """
    version: 1

    dn: ou=Interns,dc=example
    changetype: add
    ou: Interns

    dn:: Y249Wm/DqyxvdT1JbnRlcm5zLGRjPWV4YW1wbGU=
    changetype: add
    cn:: Wm/Dqw==
    cn: Zoe
    sn: Ray

    dn: cn=Desk,dc=example
    changetype: modify
    delete: member
    member: cn=Bob,ou=Temps,dc=example
    -
    add: member
    member:: Y249Wm/DqyxvdT1JbnRlcm5zLGRjPWV4YW1wbGU=
    -

    dn: cn=Lee\\, Ann,ou=People,dc=example
    changetype: modify
    delete: description
    description:: ICBpbmRlbnRlZA==
    -
    add: description
    description: indented
    -
    replace: jpegPhoto
    -
    add: mail
    mail: ann@example.com
    -

    dn: cn=Bob,ou=Temps,dc=example
    changetype: delete

    dn: ou=Temps,dc=example
    changetype: delete

    """
}

test "the reversal undoes each step, from the last to the first" {
  expect compare(export_text, edited_text).undo.utf8_lossy() == """
    version: 1

    dn: ou=Temps,dc=example
    changetype: add
    ou: Temps

    dn: cn=Bob,ou=Temps,dc=example
    changetype: add
    cn: Bob

    dn: cn=Lee\\, Ann,ou=People,dc=example
    changetype: modify
    delete: description
    description: indented
    -
    add: description
    description:: ICBpbmRlbnRlZA==
    -
    delete: mail
    mail: ann@example.com
    -
    replace: jpegPhoto
    jpegPhoto:: /9j/AA==
    -

    dn: cn=Desk,dc=example
    changetype: modify
    delete: member
    member:: Y249Wm/DqyxvdT1JbnRlcm5zLGRjPWV4YW1wbGU=
    -
    add: member
    member: cn=Bob,ou=Temps,dc=example
    -

    dn:: Y249Wm/DqyxvdT1JbnRlcm5zLGRjPWV4YW1wbGU=
    changetype: delete

    dn: ou=Interns,dc=example
    changetype: delete

    """
}

test "a copy that wasn't edited gives files with no records" {
  text = each("version: 1\n", export_text, edited_text)
  files = compare(text, text)
  expect (files.added, files.modified, files.deleted) == (0, 0, 0)
  expect files.changes == "version: 1\n".bytes and files.undo == files.changes
}

test "a refusal says which file is at fault" {
  expect compare("oops\n", edited_text) fails Refusal {
    file: :original,
    line: 1,
    problem: :no_colon,
  }

  expect compare(export_text, "oops\n") fails Refusal { file: :edited, line: 1, problem: :no_colon }
  expect Refusal { file: :edited, line: 7, problem: :no_attributes }.message()
    == "line 7 of the edited copy: the entry has no attributes"
}

// Returns the operations that give an attribute a second value, and those that take it away again.
fn operations_for_second_value(label: Str) -> (Text, Text) {
  original = "dn: dc=x\n{label}: a\n"
  files = compare(original, "{original}{label}: b\n")
  start = "version: 1\n\ndn: dc=x\nchangetype: modify\n"
  (files.changes.utf8_lossy().trim_prefix(start), files.undo.utf8_lossy().trim_prefix(start))
}

test "each attribute with no equality rule is replaced whole, whatever its options" {
  attribute = each(
    "audio",
    "bootParameter",
    "dSAQuality",
    "enhancedSearchGuide",
    "facsimileTelephoneNumber",
    "jpegPhoto",
    "nisNetgroupTriple",
    "otherMailbox",
    "personalSignature",
    "photo",
    "preferredDeliveryMethod",
    "searchGuide",
    "singleLevelQuality",
    "subtreeMaximumQuality",
    "subtreeMinimumQuality",
    "teletexTerminalIdentifier",
    "telexNumber",
    "userPKCS12",
    "userSMIMECertificate",
  )

  label = attribute + each("", ";binary", ";x-old;Binary")
  (changes, undo) = operations_for_second_value(label)
  expect changes == "replace: {label}\n{label}: a\n{label}: b\n-\n"
  expect undo == "replace: {label}\n{label}: a\n-\n"
}

test "any other attribute has just its changed values named" {
  label = each("member", "telephoneNumber", "userCertificate;binary", "photoURL", "cn;photo")
  (changes, undo) = operations_for_second_value(label)
  expect changes == "add: {label}\n{label}: b\n-\n"
  expect undo == "delete: {label}\n{label}: b\n-\n"
}

test "a certificate that's added without ;binary can't wipe out the one that has it" {
  original = "dn: cn=Ann\nuserSMIMECertificate;binary:: AAE=\n"
  edited = "{original}userSMIMECertificate:: AAI=\n"
  expect compare(original, edited) fails Refusal { file: :edited, line: 1, problem: :mixed_binary }
  expect compare(edited, original) fails Refusal {
    file: :original,
    line: 1,
    problem: :mixed_binary,
  }
}

test "an attribute may be both with and without ;binary, so long as it isn't edited" {
  original = "dn: cn=Ann\nuserCertificate;binary:: AAE=\nuserCertificate:: AAE=\n"
  expect compare(original, "{original}{each("mail", "userCertificate;x-old")}: a\n").modified == 1
  expect compare(original, "version: 1\n").deleted == 1
}

test "a paged export that stops after a good page doesn't delete the later pages' entries" {
  first = "dn: cn=Ann\ncn: Ann\n\nsearch: 2\nresult: 0 Success\npagedresults: cookie=AgAAAAAAAAA=\n"
  last = "dn: cn=Bob\ncn: Bob\n\nsearch: 3\nresult: 0 Success\npagedresults: cookie=\n"
  expect compare("{first}\n{last}", first) fails Refusal {
    file: :edited,
    line: 6,
    problem: :incomplete_search,
  }
}

const account: Text = without_anns_id(ann)

test "a stray space in a name doesn't delete the account" {
  edited = account.replace("Ann Lee", each("Ann  Lee", "Ann Lee\t", `Ann Lee\ `))
  expect compare(account, edited) fails Refusal { file: :edited, line: 1, problem: :respaced_name }
}

test "a name that loses its space altogether is another entry" {
  files = compare(account, account.replace("Ann Lee", "AnnLee"))
  expect (files.added, files.modified, files.deleted) == (1, 0, 1)
}

test "a file that's cut off in a line isn't read as an edit" {
  cut = account.trim_suffix("Lee\n")
  expect compare(account, cut) fails Refusal { file: :edited, line: 2, problem: :cut_short }
  expect compare(cut, account) fails Refusal { file: :original, line: 2, problem: :cut_short }
}

test "a copy that failed to save doesn't delete everything" {
  expect compare(each(account, ""), "") fails Refusal {
    file: :edited,
    line: 1,
    problem: :empty_copy,
  }
}

test "an export may be empty, and a copy may have just its version" {
  expect compare("", account).added == 1
  expect compare(account, "version: 1\n").deleted == 1
}

test "a password that's typed into the copy isn't added beside a hidden one" {
  expect compare(account, "{account}userPassword: new\n") fails Refusal {
    file: :edited,
    line: 1,
    problem: :hidden_password,
  }
}

test "a password that the export shows can be changed, and put back" {
  files = compare("{account}userPassword: old\n", "{account}userPassword: new\n")
  expect (files.added, files.modified, files.deleted) == (0, 1, 0)
  expect files.undo.ends_with("userPassword: new\n-\nadd: userPassword\nuserPassword: old\n-\n")
}

test "a new entry may have a password" {
  files = compare("", "{account}userPassword: new\n")
  expect files.added == 1 and files.changes.ends_with("userPassword: new\n")
}

const team = """
  dn: cn=All,ou=Groups,dc=x
  member: cn=Desk,ou=Groups,dc=x

  dn: cn=Desk,ou=Groups,dc=x
  member: UID=\\61nn, ou=People,dc=x

  dn: uid=ann,ou=People,dc=x
  manager: uid=zoe,ou=People,dc=x

  dn: uid=zoe,ou=People,dc=x
  manager: uid=zoe,ou=People,dc=x

  """

const team_in_order: List<Text> = [
  "uid=zoe,ou=People", "uid=ann,ou=People", "cn=Desk,ou=Groups", "cn=All,ou=Groups",
]

test "a group is added after its members, and a person after their manager" {
  files = compare("", team)
  expect headings(files.changes) == team_in_order.map(name => "add {name}")
  expect headings(files.undo) == team_in_order.reversed().map(name => "delete {name}")
  expect files.changes.contains("\nmember: UID=\\61nn, ou=People,dc=x\n")
}

test "a deleted team is put back with its members first" {
  files = compare(team, "version: 1\n")
  expect headings(files.changes) == team_in_order.reversed().map(name => "delete {name}")
  expect headings(files.undo) == team_in_order.map(name => "add {name}")
}

test "a group that names its own child comes before it, and after its other members" {
  edited = """
    dn: cn=A,dc=x
    member: cn=B,cn=A,dc=x
    member: cn=C,dc=x
    member: not a name

    dn: cn=B,cn=A,dc=x
    cn: B

    dn: cn=C,dc=x
    cn: C

    """

  files = compare("", edited)
  expect headings(files.changes) == ["add cn=C", "add cn=A", "add cn=B,cn=A"]
  expect headings(files.undo) == ["delete cn=B,cn=A", "delete cn=A", "delete cn=C"]
}

test "a sorted export is read" {
  notes = """
    search: 2
    result: 0 Success
    control: 1.2.840.113556.1.4.474 false MAMKAQA=
    sortResult: (0) Success
    """

  expect compare("{account}\n{notes}\n", account).changes == "version: 1\n".bytes
}
