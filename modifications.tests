import ./attributes { Attribute }

// Makes fields from words such as `cn=Ann`.
fn fields_of(text: Str) -> List<Field> {
  text.words().map(word => {
    (label, value) = word.cut('=')
    attribute = Attribute.parse(label) else panic("not an attribute: {label}")
    Field { attribute: Frozen.of(attribute), value: copy (value else "").bytes }
  })
}

fn between(before: Str, after: Str) -> Modification? {
  Modification.between(fields_of(before), fields_of(after))
}

fn modification(removed: Str, added: Str) -> Modification {
  Modification { removed: fields_of(removed), added: fields_of(added) }
}

test "order, repeats and the spelling of attributes aren't changes" {
  expect between("cn=a cn=b sn;x;y=c", "SN;y;x=c cn=b CN=a cn=b") is none
  expect between("jpegPhoto=a jpegPhoto=b", "jpegPhoto=b jpegPhoto=a") is none
}

test "only the values that differ are touched" {
  expect between("cn=g member=a member=b", "cn=g member=b member=c")
    == modification("member=a", "member=c")
}

test "a value's case matters, and so do its attribute and its options" {
  (before, after) = each(("cn=a", "cn=A"), ("cn=a", "sn=a"), ("cn=a", "cn;lang-fr=a"))
  expect between(before, after) == modification(before, after)
}

test "an attribute that a directory can't compare is replaced whole" {
  expect between("jpegPhoto=a audio=s cn=x", "jpegPhoto=a jpegPhoto=b audio=s cn=y")
    == modification("cn=x jpegPhoto=a", "cn=y jpegPhoto=a jpegPhoto=b")
}

test "replacing an attribute leaves alone the same one with other options" {
  expect between("jpegPhoto=a jpegPhoto;binary=b", "jpegPhoto=a jpegPhoto;binary=c")
    == modification("jpegPhoto;binary=b", "jpegPhoto;binary=c")
}

test "a reversal swaps what's removed and what's added" {
  expect modification("cn=a", "cn=b sn=c").reversed() == modification("cn=b sn=c", "cn=a")
}
