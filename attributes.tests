expect Attribute.parse("objectClass")?.key == "objectclass"
expect Attribute.parse("CN;x-old;Lang-FR")?.key == "cn;lang-fr;x-old"
expect Attribute.parse("2.5.4.3")?.text == "2.5.4.3"
expect Attribute.parse("site_Code-2")?.key == "site_code-2"

test "a malformed attribute is refused" {
  expect Attribute.parse(each("", "c n", "cn ", "cn;", ";x", "-", "é", "member;range=0-1499"))
    is none
}
