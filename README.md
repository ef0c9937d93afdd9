# ldif

A library that a C program calls with an LDIF export of a directory and an edited copy. It returns
a change file that makes the edits, and a second file that undoes them. It opens no files or
connections, and keeps no state between calls.

## Try it

    stet release ldif.stet --lib c -o dist/c
    cc -O2 -iquote dist/c hosts/c/ldifdiff.c dist/c/libldif.a -pthread -o dist/ldifdiff
    dist/ldifdiff examples/export.ldif examples/edited.ldif dist/changes.ldif dist/undo.ldif

That prints `2 added, 2 modified, 1 deleted`, and writes the same files as
[examples/changes.ldif](examples/changes.ldif) and [examples/undo.ldif](examples/undo.ldif). It
won't overwrite a file.

## Call it

```c
#include "ldif.h"
#include <stdio.h>

static int report_stop(void) {
  bool is_memory = ldif_stopped_status() == ldif_OUT_OF_MEMORY;
  fprintf(stderr, "%s\n", is_memory ? "out of memory" : ldif_stopped());
  return 2;
}

static int print_files(ldif_Heap *heap, ldif_Bytes original, ldif_Bytes edited) {
  ldif_ChangeFilesOrRefusal result;
  if (ldif_TRY(heap, result = ldif_compare(original, edited)) != ldif_RETURNED) {
    return report_stop();
  }

  if (result.kind == ldif_ChangeFilesOrRefusal_failed) {
    ldif_Text message;
    if (ldif_TRY(heap, message = ldif_Refusal_message(&result.failed)) != ldif_RETURNED) {
      return report_stop();
    }

    fprintf(stderr, "%.*s\n", (int)message.size, message.data);
    return 1;
  }

  fwrite(result.ok.changes.data, 1, result.ok.changes.size, stdout);
  fwrite(result.ok.undo.data, 1, result.ok.undo.size, stdout);
  return 0;
}

int main(void) {
  static const uint8_t original[] = "dn: cn=Lee\\, Ann,dc=example\nmail: old@example.com\n";
  static const uint8_t edited[] = "dn: cn=Lee\\2C Ann,dc=example\nmail: new@example.com\n";

  ldif_Heap heap = {.limit = 1 << 20};  // This is in bytes, and 0 means no limit.
  int status = print_files(&heap, (ldif_Bytes){original, sizeof original - 1},
                           (ldif_Bytes){edited, sizeof edited - 1});
  ldif_free_heap(&heap);  // This frees the files or the message, however the calls ended.
  return status;
}
```

- An entry that the copy leaves out is deleted, so a copy of just `version: 1` deletes everything.
  A copy of no bytes is refused, and so is either file if its last line has no line break. But a cut
  at a line's end can't be told from an edit, so show staff the counts `added`, `modified`,
  `deleted` and `renamed` before you apply the changes.
- Stop at the first record that the directory refuses. A later one may delete the entry that it was
  meant to replace, since a directory matches some names that stay different here: an alias such as
  `commonName` for `cn`, an accent that's typed as two characters, and rare hex encodings such as
  BMPString. An edit of just a name's spacing is refused, unless it's a rename.
- An entry is added after the new entries that it names in `member`, `uniqueMember`, `manager`,
  `owner` or `managedBy`, and deleted before them. That can't be done in a *ring*, where the entries
  that a file adds lead back to one another by those names and by their parents, as when two groups
  name each other or one names its own child. Parents still come first, but the references within a
  ring may be out of order, and a directory that checks them will refuse the record.
- Remove a leaver from those five attributes throughout the copy, or the files are refused. That's
  how the reversal knows to put her back in her groups. **Groups outside the export aren't
  restored.** A reference to an entry that's in neither file is allowed.
- The reversal is for a directory that has had all of the changes. If only the first n records were
  applied, apply just its last n.
- Set a password in the directory itself, unless the entry is new or the export shows its
  `userPassword`. One that's typed into the copy is otherwise refused.
- Plain text takes one colon, so tell staff to remove the second when they type over a base64 value.
  A new `userPassword`, `cn`, `sn`, `givenName` or `displayName` is refused unless it's UTF-8.
  **Typed text can still pass as base64,** in another attribute, or if it decodes to UTF-8.
- A refusal has a `file`, a `line` and a `problem`. [refusals.stet](refusals.stet) lists them.
- `ldif_same_name` says whether two names are of the same entry. It gives no answer if either is
  malformed, or isn't UTF-8.
- No result ends in a zero byte, so use its `size`.
- `ldif_TRY` lets your tool carry on if memory runs out. Give each comparison a new heap, since a
  call that stops loses all that's in its own. **Free the heap, and not its results:** a bare
  `ldif_drop_ChangeFiles` or `ldif_drop_Text` on one of those would crash.
- Without `ldif_TRY`, a call aborts the process if memory runs out, and you free its result with
  those two functions, as [hosts/c/ldifdiff.c](hosts/c/ldifdiff.c) does.

Two files of 100,000 entries each, 83 MB in all, take a second and a half and 340 MB. Renaming every
one of them takes about four seconds and 640 MB. [NOTES.md](NOTES.md) has the finer rules.

## What's left to the directory

Only the directory may write these *reserved* attributes. They're never written, in any case or with
any options, and editing one isn't a change. The same goes for `entryUUID` and `objectGUID`.

- Always: `createTimestamp`, `modifyTimestamp`, `creatorsName`, `modifiersName`, `entryDN`,
  `entryCSN`, `structuralObjectClass`, `subschemaSubentry`, `hasSubordinates`, `numSubordinates`,
  `pwdChangedTime` and `memberOf`.
- If the export has an `objectGUID` anywhere, as one from Active Directory does: `name`,
  `distinguishedName`, `objectSid`, `instanceType`, `whenCreated`, `whenChanged`, `uSNCreated`,
  `uSNChanged`, `sAMAccountType`, `badPwdCount`, `badPasswordTime`, `lastLogon`, `lastLogoff`,
  `lastLogonTimestamp`, `logonCount`, `dSCorePropagationData`, `directReports` and `managedObjects`.

With such an export, `pwdLastSet`, `lockoutTime` and `primaryGroupID` can be edited, but are left
out of additions. So a new entry, or one that the reversal adds back, starts with the directory's
own values for them. Set others in a second run.

To change someone's groups, edit the groups, and leave `memberOf` as it was exported, even if a group
is deleted. A copy that changes which groups it names is refused, and so is a new entry that has it.

The lists are fixed, and haven't been tried on a server. A directory that reserves some other
attribute will refuse a record that has it, so leave that out of the export.

## Rename and move entries

An entry is only renamed if both files have its ID, which is its `entryUUID`, or else its
`objectGUID`. Without one, a new name is an addition and a deletion, and the account loses its
password. Most directories only export `entryUUID` if it's asked for:

    ldapsearch -LLL -b dc=example,dc=com '(objectClass=*)' '*' entryUUID > export.ldif

For Active Directory, ask for `objectGUID` instead.

- **A new person's entry must never keep someone else's ID.** If you start from another entry,
  remove its `entryUUID` and `objectGUID` lines. A repeated ID is refused, but typing over a leaver's
  entry is a rename, which gives the new person the leaver's account and password.
- **An entry that you edit must keep its ID,** or it's refused. So a joiner who's to have a leaver's
  whole name takes two runs: delete in one, and add in the next. That can't be checked if the export
  has no IDs.
- To rename or move an entry, keep its ID and edit its `dn:` line. Edit the value that it's named by
  too, such as `cn`, and the names of the entries under it, and the references to any of them.
- A name can't pass from one entry to another in one run. Free it in one, and take it in the next.
- IDs are never written, so a deleted entry comes back with a new one.
- Renames are mixed with the additions. An entry is added once those that it names have their new
  names, unless they're in a ring, as when a new unit names a manager who moves into it.
- Some directories rewrite `member` and the other references on a rename, and would refuse the
  same edit from us. For those, give the small caller `--follows-renames`, or call
  `ldif_compare_with(original, edited, &(ldif_Options){.follows_renames = true})`.

## Delete leavers first

Deletions usually come last. So if the directory keeps `mail` or `uid` unique, and a leaver's
address passes to someone else, it refuses the record that hands the address on. For such an edit,
give the small caller `--deletions-first`, or call
`ldif_compare_with(original, edited, &(ldif_Options){.deletions_first = true})`. The changes then
have the deletions, the additions and renames, and the modifications, in that order. The reversal
ends by adding the leavers back. It works with or without `follows_renames`. In C, always give an
`ldif_Options` an initializer, so that the options that you leave out are off.

- A group's modification still drops a member who has just been deleted. **A directory that drops
  such references by itself will refuse that record.** And the reversal puts the member back in the
  group before it adds their entry, which a directory that checks references will refuse. With
  either kind, take leavers out of their groups in an earlier run.
- An entry can't be deleted until those under it have moved out, so it waits until after the
  additions and renames. So do the leavers above one that waits, and those that it names outside a
  ring, such as a closed unit's manager from another unit. Their addresses are free for a
  modification, but giving one to a new entry still takes two runs.

## What's proved

For any contents of the two files:

- `ldif_compare` and `ldif_compare_with` don't panic or loop forever. Nor does `ldif_same_name`, for
  any two names.
- A refusal gives the number of a line that its file has. If a file can't be read, the refusal names
  that file, or the export if neither can.
- A file whose last line has no line break is refused, and so is a copy of no bytes.

Given the entries that were read from them, with just their IDs and reserved values set aside:

- An entry whose ID is in both files is never added or deleted. The renames, taken together, give it
  its name in the copy. No rename is guessed without an ID.
- The changes add, modify and delete exactly the entries that still differ after the renames. The
  reversal has the opposite steps, last first, and the four counts are those of the records. Both
  files are laid out, byte for byte, as [layout.stet](layout.stet) says.
- No entry in the copy names one that the changes delete.
- An entry with an ID is only modified to match an entry of the copy that has the same ID.
- An addition has each of its entry's values once, apart from those that additions leave out. A
  modification leaves exactly the values that are wanted, and never adds one that's there or deletes
  one that isn't.
- In both files, parents are added before their children and deleted after them, whatever the
  entries name. In the changes, no entry is added or renamed before one that's above it in the copy.
- In both files, outside a ring, an entry is added after the added entries that it names, and
  deleted before the deleted ones. In the changes, it's also added after any rename records of the
  entries that it names.
- `deletions_first` doesn't alter the additions, renames, modifications or counts. Each entry that
  the copy lacks is still deleted once: either first, under the export's name, or just before the
  modifications, by the same record as without the option.
  - They all go first, unless an entry moves out from under one of them.
  - One that goes first leaves none of the export's entries under it.
  - If one waits, so do the leavers above it, and those that it names outside a ring.
  - The rules of order above hold among those that go first, and among those that wait.
- The files are refused in just these cases, allowing for renames, with or without
  `deletions_first`:
  - One of them has a name twice, an ID twice, or an entry with two values for its ID.
  - An entry to be added or deleted has no value that an addition would write.
  - There's a rename, and it fails one of the checks in NOTES.md or gives two entries one name. That
    those checks find the right faults is only tested.
  - A name that one entry gets and a name that another gives up differ only in spacing.
  - An entry that's in both has a password in the copy, and none in the export.
  - The changes or the reversal would delete an entry that still has another under it, as far as
    the files show.
  - An edited attribute is both with and without `;binary` in one file's entry.
  - The copy changes which groups a `memberOf` names. That the check finds just those changes is
    only tested.
  - An entry in the copy names one that would be deleted.
  - An entry to be modified has an ID in the export, and lacks it in the copy.
  - The copy gives an entry a new name or password that isn't UTF-8. That the check finds just those
    values is only tested.

And for each line that's written:

- Any value, including binary data and leading spaces, is encoded in printable ASCII. The library's
  own reader unfolds that line to the same label and bytes, and stops just where it ends. So no
  value can add a line of its own.

Less is proved when there's a rename. These are only tested:

- What a rename's own record says, and the `dn:` line that modifies or deletes an entry at or under
  a renamed one, or adds it back.
- Which values an entry has after the renames, and so whether its modification is right. That goes
  for the renamed entries, and with `follows_renames` for every entry, even one that the reversal
  adds back.
- That entries are only taken for a ring if they really are in one. With `deletions_first`, that's
  only tested even if there's no rename.

The proofs always take some things as given: which names and attributes are the same, which names
differ only in spacing, which name is another's parent, which entries an entry names, what its ID
is, and which attributes are passwords, are left to the directory, are replaced whole or mix
`;binary`. The layout, and what an operation does to a directory, are our reading of RFC 2849 and
RFC 4511.

They also assume that the directory holds just what the export shows, and compares values byte for
byte. A real one may refuse a record, as when `A@example.com` is added beside `a@example.com`. And
the reversal can't restore what the export left out, such as a deleted account's password.

## What's only tested

- Names: which are the same, and which is another's parent. Drawn names, in all kinds of escaping
  and with typing mistakes, are compared with a plain parser
  ([tests/spelling.tests](tests/spelling.tests)).
- Which names differ only in spacing, and that the first in the copy is blamed
  ([tests/spacing.tests](tests/spacing.tests)).
- Reading a file into entries, and refusing a malformed one at the right line. Drawn exports are
  damaged, and compared with a plain reader ([tests/damage.tests](tests/damage.tests)). Damage that
  leaves valid LDIF, such as a file that's cut short at a line's end, is read as an edit.
- Which spellings of an attribute are the same, and finding those that mix `;binary`.
- Which entries an entry names, and that records stay in the order of their names if that will do
  ([tests/references.tests](tests/references.tests)).
- Which attributes are passwords, and that the first entry to gain one is blamed
  ([tests/passwords.tests](tests/passwords.tests)).
- That the listed attributes are replaced whole. The list hasn't been checked against a schema.
- That a directory accepts the files as a whole, and that the reversal's last n records undo the
  first n changes. They're applied to a strict model of a server, for drawn trees whose files leave
  out some ancestors ([tests/round_trip.tests](tests/round_trip.tests)). They haven't been tried on
  a real server.
- Renames: that each record applies in its turn, `deleteoldrdn`, rewritten references, waiting for
  a member's unit, and which renames are refused. Drawn reorganizations are applied to the same
  model, and undone from every point ([tests/reorganizing.tests](tests/reorganizing.tests)).
  Spellings and the lines that are blamed have examples ([tests/renaming.tests](tests/renaming.tests)).
- With `deletions_first`: that each record applies in its turn, that the directory ends up the same,
  and just which deletions wait. The drawn trees and reorganizations are run both ways, and so are
  drawn closures of units. The model has no unique attributes, and doesn't drop or check references
  to a deleted entry. [tests/deleting_first.tests](tests/deleting_first.tests) has examples.
- Which value is an entry's ID, and that IDs are never written ([tests/ids.tests](tests/ids.tests)).
- Which attributes are left to the directory, and that they're never written. Drawn reorganizations
  give the same files with and without reserved values
  ([tests/reserved.tests](tests/reserved.tests)).
- Which edits of `memberOf` are refused ([tests/memberships.tests](tests/memberships.tests)).
- Which binary names and passwords are refused, and which fault is blamed if a copy has several
  ([tests/slips.tests](tests/slips.tests)).
- The C interface, the sample above and the small caller, with several threads, a lack of memory,
  large files and a kill while it saves (the scripts in [test/](test), which need cc and python3).
