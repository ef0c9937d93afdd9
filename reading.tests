// Describes each entry as `name[attribute=value;…]`.
fn describe(text: Str) -> Text {
  var seen = ""
  for entry in read_entries(:original, text) {
    fields = entry.fields.map(field => "{field.attribute.text}={field.value.utf8_lossy()}")
    seen.add("{entry.name.text}[{fields.join(";")}]")
  }

  seen
}

fn refusal_of(text: Str) -> Refusal? {
  _ = read_entries(:original, text) catch refusal { return refusal }
  none
}

test "entries are read in order" {
  text = "version: 1\ndn: dc=x\ndc: x\n\n\n# Zoë\nDN:: Y249Wm/DqyxkYz14\ncn: Zoë\nCN;lang-en: Zoe\n"
  expect describe(text) == "dc=x[dc=x]cn=Zoë,dc=x[cn=Zoë;CN;lang-en=Zoe]"
  expect describe(each("", "\n", "# nothing\n", "version: 1\n")) == ""
}

test "keywords for the top of a record are attributes inside an entry" {
  expect describe("dn: dc=x\nversion: 7\nref: a\nresult: 4\n") == "dc=x[version=7;ref=a;result=4]"
}

test "an export from ldifde is read" {
  expect describe("\r\ndn: DC=x\r\nchangetype: add\r\ndc: x\r\n\r\n") == "DC=x[dc=x]"
}

test "an export from ldapsearch is read" {
  text = """
    # extended LDIF
    #

    # x
    dn: dc=x
    dc: x

    # search reference
    ref: ldap://other.example/dc=other

    # search result
    search: 2
    result: 0 Success

    # numEntries: 1

    """

  expect describe(text) == "dc=x[dc=x]"
}

test "a paged export from ldapsearch is read" {
  text = """
    dn: dc=x
    dc: x

    # search reference
    ref: ldap://one.example/dc=other
    ref: ldap://two.example/dc=other

    # search result
    search: 2
    result: 0 Success
    control: 1.2.840.113556.1.4.319 false MA0CAQAECAIAAAAAAAAA
    pagedresults: cookie=AgAAAAAAAAA=
    # extended LDIF
    # with pagedResults control: size=1

    dn: dc=y
    dc: y

    # search result
    search: 3
    result: 0 Success
    text: last page
    control: 1.2.840.113556.1.4.319 false MAUCAQAEAA==
    pagedresults: cookie=

    """

  expect describe(text) == "dc=x[dc=x]dc=y[dc=y]"
}

test "a search that ends with any result but 0 is refused, even after a good page" {
  text = "search: 2\nresult: 0 Success\n\nsearch: 3\nresult: {each(1..=123)} Trouble\n"
  expect refusal_of(text) == Refusal { file: :original, line: 5, problem: :incomplete_search }
}

test "only a search's last page says whether it finished" {
  page = "search: 2\nresult: 0 Success\npagedresults: {each("", "estimate=9 ")}cookie="
  expect refusal_of("{page}Ag==\n\n{page}\n") is none
  expect refusal_of("dn: dc=x\npagedresults: cookie=Ag==\n") is none
  expect refusal_of("{page}\n\n{page}Ag==\n\ndn: dc=x\ndc: x\n")
    == Refusal { file: :original, line: 7, problem: :incomplete_search }
}

test "exports can be joined end to end, and their keywords may have any case" {
  text = "version: 1\ndn: dc=x\ndc: x\n\nVersion: 1 \nDN: dc=y\nchangeType: Add \ndc: y\n"
  expect describe(text) == "dc=x[dc=x]dc=y[dc=y]"
}

test "a bad record is refused with its line" {
  (text, line, problem) = each(
    ("version: 2", 1, Problem.bad_version),
    ("dn: dc=x\ndc: x\n\ndescription: adrift", 4, Problem.no_name),
    ("dn: dc=x\ndc: x\n\nref: a\ndescription: adrift", 5, Problem.no_name),
    ("dn: cn=Lee, Ann\ncn: Ann", 1, Problem.bad_name),
    ("dn:: Y249/w==\ncn: a", 1, Problem.not_utf8),
    ("dn: dc=x\ndc: x\ndn: dc=y\ndc: y", 3, Problem.second_name),
    ("search: 2\ndn: dc=y\ndc: y", 2, Problem.second_name),
    ("dn: dc=x\nfull name: x", 2, Problem.bad_attribute),
    ("dn: dc=x\nchangetype: delete", 2, Problem.change_record),
    ("dn: dc=x\ncontrol: 1.2.3\nchangetype: add\ndc: x", 3, Problem.change_record),
    ("\ndn: dc=x\n\ndn: dc=y\ndc: y", 2, Problem.no_attributes),
    ("dn: dc=x\ndc: x\n\nsearch: 2\nresult: 4 Size limit exceeded", 5, Problem.incomplete_search),
  )

  expect refusal_of("{text}\n") == Refusal { file: :original, line, problem }
}

test "a last line with no line break is refused, whatever kind of line it is" {
  last = each("cn: a", "cn: a\r", "cn", "cn:: QQ", "# a note", " folded", " ", "\t", "\u{0}\u{0}")
  expect refusal_of("dn: dc=x\ndc: x\n{last}")
    == Refusal { file: :original, line: 3, problem: :cut_short }
}

test "a file in UTF-16 is refused for its encoding, and not for its last line" {
  text = "dn: dc=x\r\ndc: x\r\n".bytes.flat_map(byte => [byte, 0])
  expect read_entries(:original, concat([[0xff, 0xfe], text])) fails Refusal {
    problem: :stray_control,
    ..,
  }
}
