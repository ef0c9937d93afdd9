import ./tests/words { directory_of }

// Takes words such as `ou=a,dc=x/1`, which is a name and an ID.
fn between(before: Str, after: Str) -> Renames {
  Renames.between(
    directory_of(:original, "entryUUID", before),
    directory_of(:edited, "entryUUID", after),
  )
}

fn Renames.names(self) -> Text {
  @list.map(rename => "{rename.before.name.text}>{rename.after.name.text}").join(" ")
}

test "only an entry whose ID is in both files, under different names, is renamed" {
  expect between("cn=a/1", "cn=b/1").names() == "cn=a>cn=b"
  expect between(each("cn=a/x", "cn=a"), each(`CN=\41/x`, "cn=b/X", "cn=b")).names() == ""
}

test "an entry under a renamed one needs a rename just if its first component or parent changes" {
  renames = between(
    "ou=a/1 cn=b,ou=a/2 cn=c,ou=a/3 cn=d,ou=a/4 cn=e,ou=gap,ou=a/5",
    "ou=z/1 cn=b,ou=z/2 cn=y,OU=Z/3 cn=d,ou=x/4 cn=e,ou=gap,ou=z/5",
  )

  expect renames.names() == "ou=a>ou=z cn=c,ou=a>cn=y,ou=z cn=d,ou=a>cn=d,ou=x"
}

test "a name goes along with the nearest rename above it" {
  renames = between("ou=a/1 ou=b,ou=a/2", "ou=z/1 ou=y/2")
  (text, carried, new) = each(
    ("ou=b,ou=a", "ou=b,ou=z", "ou=y"),
    ("CN=c,ou=b,ou=a", "CN=c,ou=y", "CN=c,ou=y"),
    ("ou=c,ou=a", "ou=c,ou=z", "ou=c,ou=z"),
    (`cn=c\,ou=a`, `cn=c\,ou=a`, `cn=c\,ou=a`),
  )

  name = try Name.parse(text)
  expect renames.carried_name(name).text == carried and renames.new_name(name).text == new
}
