// An export may hide an entry's password. Changes that gave that entry another would leave the
// hidden one working.

import /ldif
import /refusals { Refusal }

// What one file has for an account.
table Version | lines: Str                                | has_password: Bool {
  absent      | ""                                        | false
  bare        | "cn: a"                                   | false
  lookalike   | "userPasswordHint: a\ncn;userPassword: a" | false
  password    | "userPassword: a"                         | true
  in_capitals | "cn: a\nUSERPASSWORD:: Yg=="              | true
  blank       | "userPassword:"                           | true
  with_option | "userpassword;X-Old;binary: c\ncn: b"     | true
}

data Account { number: u8, exported: Version, copied: Version }

fn record_of(name: Str, version: Version) -> Text {
  if version == :absent { "" } else { "\ndn: {name}\n{version.lines}\n" }
}

fn expect_no_second_password(accounts: [Account]) {
  var original = "", edited = "version: 1\n", risky_lines = List<Int>()
  for i, account in accounts {
    Account { number, exported, copied } = account
    if exported != :absent and not exported.has_password and copied.has_password {
      risky_lines.push(edited.count("\n") + 2)
    }

    // The numbers put the names in another order than the files'.
    original.add(record_of("uid={number}-{i}", exported))
    edited.add(record_of("UID={number}\\2d{i}", copied))
  }

  if risky_lines.first() is some(line) {
    expect ldif.compare(original, edited) fails Refusal {
      file: :edited,
      line,
      problem: :hidden_password,
    }
  } else {
    expect ldif.compare(original, edited).modified == accounts.count(account => {
      account.exported != account.copied
        and account.exported != :absent
        and account.copied != :absent
    })
  }
}

test "an edit is refused just if it gives a password to an entry whose own may be hidden" {
  expect_no_second_password([
    Account { number: 0, exported: each(Version.all), copied: each(Version.all) },
  ])
}

test "the first such entry in the copy is blamed" (accounts: List<Account>) {
  expect_no_second_password(accounts)
}
