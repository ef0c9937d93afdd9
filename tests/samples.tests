// The entries that the examples are made of. An example that needs more adds lines to one of these.

pub const nothing: Text = "version: 1\n"
pub const sales: Text = "dn: ou=Sales,dc=x\nentryUUID: 2\nou: Sales\n"
pub const legal: Text = "dn: ou=Legal,dc=x\nou: Legal\n"
pub const ann: Text = "dn: cn=Ann Lee,ou=Sales,dc=x\nentryUUID: 1\ncn: Ann Lee\n"
pub const bob: Text = "dn: cn=Bob,ou=Sales,dc=x\ncn: Bob\n"
pub const desk: Text = "dn: cn=Desk,dc=x\ncn: Desk\nmember: cn=Ann Lee,ou=Sales,dc=x\n"

pub const active_directory_user: Text = """
  dn: CN=Ann Lee,DC=x
  cn: Ann Lee
  distinguishedName: CN=Ann Lee,DC=x
  memberOf: CN=Desk,DC=x
  name: Ann Lee
  objectGUID:: AP8=
  objectSid:: AQU=
  pwdLastSet: 133
  sAMAccountName: ann
  whenCreated: 20200101000000.0Z

  """

pub const active_directory_group: Text = "dn: CN=Desk,DC=x\ncn: Desk\nobjectGUID:: AP4=\n"

pub fn file(entries: [Str]) -> Text { entries.join("\n") }

pub fn without_anns_id(text: Str) -> Text { text.replace("entryUUID: 1\n", "") }
