fn directory_of(names: [Str]) -> Directory {
  Directory.read(:edited, names.map(text => "dn: {text}\nobjectClass: top\n\n").join(""))
}

fn name(text: Str) -> Name { Name.parse(text) else panic("not a name: {text}") }

test "entries are sorted with each subtree together" {
  directory = directory_of(["cn=z,ou=a,dc=x", "ou=a b,dc=x", "ou=ab,dc=x", "ou=a,dc=x", "dc=x"])
  expect directory.entries.map(entry => entry.name.text)
    == ["dc=x", "ou=a b,dc=x", "ou=a,dc=x", "cn=z,ou=a,dc=x", "ou=ab,dc=x"]
}

test "an entry is found by any spelling of its name" {
  directory = directory_of([`cn=a\,b,dc=x`, "cn=c,dc=x"])
  expect directory.find(name(`CN=a\2Cb, dc=x`).key)?.line == 1
  expect directory.find(name(each("dc=x", "cn=a,dc=x", "cn=d,dc=x")).key) is none
}

test "a subtree is found even if its top is missing" {
  directory = directory_of(["ou=ab,dc=x", "cn=z,ou=b,dc=x"])
  expect directory.first_in_subtree(name("ou=b,dc=x"))?.line == 4
  expect directory.first_in_subtree(name("ou=a,dc=x")) is none
}

test "a name can't be used twice, however it's escaped" {
  expect directory_of([`cn=a\,b`, "cn=c", `cn=a\2cb`]) fails Refusal {
    file: :edited,
    line: 7,
    problem: :duplicate_entry,
  }
}
