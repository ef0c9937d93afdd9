# ldif

A library that a C program calls with an LDIF export of a directory and an edited copy. It returns
a change file that makes the edits, and a second file that undoes them. It opens no files or
connections, and keeps no state between calls.

## Try it

    stet release ldif.stet --lib c -o dist/c
    cc -O2 -iquote dist/c hosts/c/ldifdiff.c dist/c/libldif.a -pthread -o dist/ldifdiff
    dist/ldifdiff examples/export.ldif examples/edited.ldif dist/changes.ldif dist/undo.ldif

That prints `2 added, 2 modified, 1 deleted`, and writes the same files as
[examples/changes.ldif](examples/changes.ldif) and [examples/undo.ldif](examples/undo.ldif). It
won't overwrite a file.

## Call it

```c
#include "ldif.h"
#include <stdio.h>

int main(void) {
  static const uint8_t original[] = "dn: cn=Lee\\, Ann,dc=example\nmail: old@example.com\n";
  static const uint8_t edited[] = "dn: cn=Lee\\2C Ann,dc=example\nmail: new@example.com\n";

  ldif_ChangeFilesOrRefusal result = ldif_compare((ldif_Bytes){original, sizeof original - 1},
                                                  (ldif_Bytes){edited, sizeof edited - 1});
  if (result.kind == ldif_ChangeFilesOrRefusal_failed) {
    ldif_Text message = ldif_Refusal_message(&result.failed);
    fprintf(stderr, "%.*s\n", (int)message.size, message.data);
    ldif_drop_Text(&message);
    return 1;
  }

  fwrite(result.ok.changes.data, 1, result.ok.changes.size, stdout);
  fwrite(result.ok.undo.data, 1, result.ok.undo.size, stdout);
  ldif_drop_ChangeFiles(&result.ok);
}
```

- An entry that the copy leaves out is deleted, so an empty copy deletes everything. Show staff the
  counts `added`, `modified` and `deleted` before you apply the changes.
- The reversal is for a directory that has had all of the changes. If only the first n records were
  applied, apply just its last n.
- A refusal has a `file`, a `line` and a `problem`. [refusals.stet](refusals.stet) lists them.
- `ldif_same_name` says whether two names, in UTF-8, are of the same entry.
- No result ends in a zero byte, so use its `size`.
- A call aborts the process if memory runs out, or if `ldif_same_name` is given text that isn't
  UTF-8. To carry on instead, use `ldif_TRY`, as [hosts/c/api_test.c](hosts/c/api_test.c) does.

Two files of 100,000 entries each, 84 MB in all, take about a second and 300 MB.
[NOTES.md](NOTES.md) has the finer rules, and the open questions.

## What's proved

- No contents of the two files can make `ldif_compare` panic or loop forever.
- Given the entries that were read, the planned steps add, modify and delete exactly those that
  differ, and leave each with exactly the edited copy's values. The planned reversal does the same
  in the other direction.
- In both plans, parents are added before their children and deleted after them. A pair of files
  that were read is refused exactly when either plan would delete an entry from above one that
  stays, is new, or is only known as the parent of another.
- Any value, including binary data and leading spaces, is encoded in printable ASCII that decodes
  to the same bytes.

Those proofs take each name's parsed form as given, along with the list of attributes that are
replaced whole.

## What's only tested

- Parsing names, and so which names are the same and which is another's parent.
- Folding and unfolding lines, reading them into entries, and refusing malformed files.
- Writing the plans out as records. Both files are applied to a strict model of a server, for
  generated pairs of directories ([tests/](tests)). They haven't been tried on a real server.
- The C interface and the small caller, with several threads and with large files
  ([test/hosts.sh](test/hosts.sh), which needs cc and python3).
