# ldif

LDIF is a text format for the entries of an LDAP directory, such as a company's accounts and groups.
Each entry has a `dn:` line with its name, and then a line for each value of its attributes.

This library lets service desk staff fix a directory by editing such a file. Their tool, written in
C, passes in an *export* of the directory and an edited *copy* of it. The library returns the
*changes*, an LDIF file of records that make those edits, and the *reversal*, a second file that
undoes them. If the edits can't be made safely, it returns a *refusal* that gives the line at fault.
The tool applies the files itself: the library opens no files or connections, and keeps no state.

- To see it work, [try it](#try-it).
- To build it into a tool, see [calling it from C](#call-it-from-c) and
  [applying the files](#apply-the-files).
- Staff need [the advice on editing a copy](#edit-a-copy).
- Before you rely on it, read [its limits](#limits), [what's proved](#whats-proved) and
  [what's only tested](#whats-only-tested).
- [NOTES.md](NOTES.md) has the finer rules, and [AGENTS.md](AGENTS.md) has a map of the code.

## Try it

Run these commands in this folder, with `stet` and a C compiler. They build the library and a small
caller, [ldifdiff](hosts/c/ldifdiff.c), and then correct one address.

```sh
stet build --lib c ldif.stet -o dist/c
cc -O2 -iquote dist/c hosts/c/ldifdiff.c dist/c/libldif.a -pthread -o dist/ldifdiff
cd dist
printf 'dn: cn=Ann Lee,dc=example\ncn: Ann Lee\nmail: ann@exmaple.com\n' > export.ldif
sed s/exmaple/example/ export.ldif > edited.ldif
./ldifdiff export.ldif edited.ldif changes.ldif undo.ldif
cat changes.ldif
```

After the build's own messages, they print the counts and the changes:

```text
0 added, 1 modified, 0 deleted
version: 1

dn: cn=Ann Lee,dc=example
changetype: modify
delete: mail
mail: ann@exmaple.com
-
add: mail
mail: ann@example.com
-
```

The reversal, in undo.ldif, has the same record with the two addresses swapped. The caller won't
overwrite a file, so remove both before you run it again. [examples/](examples) has a larger export
and copy, along with the two files that come of them.

## Call it from C

To ship the library, build it with `stet release ldif.stet --lib c -o dist/c`, which first proves
its claims and runs its tests. This whole program prints both files, or else says why there are
none:

```c
#include "ldif.h"
#include <stdio.h>

static int report_stop(void) {
  bool is_memory = ldif_stopped_status() == ldif_OUT_OF_MEMORY;
  fprintf(stderr, "%s\n", is_memory ? "out of memory" : ldif_stopped());
  return 2;
}

static int print_files(ldif_Heap *heap, ldif_Bytes original, ldif_Bytes edited) {
  ldif_ChangeFilesOrRefusal result;
  if (ldif_TRY(heap, result = ldif_compare(original, edited)) != ldif_RETURNED) {
    return report_stop();
  }

  if (result.kind == ldif_ChangeFilesOrRefusal_failed) {
    ldif_Text message;
    if (ldif_TRY(heap, message = ldif_Refusal_message(&result.failed)) != ldif_RETURNED) {
      return report_stop();
    }

    fprintf(stderr, "%.*s\n", (int)message.size, message.data);
    return 1;
  }

  fwrite(result.ok.changes.data, 1, result.ok.changes.size, stdout);
  fwrite(result.ok.undo.data, 1, result.ok.undo.size, stdout);
  return 0;
}

int main(void) {
  static const uint8_t original[] = "dn: cn=Lee\\, Ann,dc=example\nmail: old@example.com\n";
  static const uint8_t edited[] = "dn: cn=Lee\\2C Ann,dc=example\nmail: new@example.com\n";

  ldif_Heap heap = {.limit = 1 << 20};  // This is in bytes, and 0 means no limit.
  int status = print_files(&heap, (ldif_Bytes){original, sizeof original - 1},
                           (ldif_Bytes){edited, sizeof edited - 1});
  ldif_free_heap(&heap);  // This frees the files or the message, however the calls ended.
  return status;
}
```

- A refusal has a `file`, a `line` and a `problem`. [refusals.stet](refusals.stet) lists the
  problems.
- No result ends in a zero byte, so use its `size`.
- `ldif_TRY` lets your tool carry on if memory runs out. Give each comparison a new heap, since a
  call that stops loses all that's in its own. **Free the heap, and not its results:** a bare
  `ldif_drop_ChangeFiles` or `ldif_drop_Text` on one of those would crash.
- Without `ldif_TRY`, a call aborts the process if memory runs out, and you free its result with
  those two functions, as the small caller does.
- `ldif_same_name` says whether two names are of the same entry. It gives no answer if either is
  malformed, or isn't UTF-8.

Two files of 100,000 entries each, 83 MB in all, take a second and a half and 340 MB. Renaming every
one of them takes about four seconds and 640 MB.

### Options

There are two options, which work alone or together. To set one, call `ldif_compare_with(original,
edited, &(ldif_Options){.deletions_first = true})`. Always give an `ldif_Options` an initializer, so
that the options that you leave out are off. The small caller takes them as `--follows-renames` and
`--deletions-first`.

- Set `follows_renames` if the directory rewrites `member` and the other references when it renames
  an entry. Such a directory would refuse the same edit from us.
- Set `deletions_first` if the directory keeps `mail` or `uid` unique, and a leaver's value passes
  to someone else. A *leaver* is an entry that the copy leaves out.

## Apply the files

- **Show staff the counts first.** They're `added`, `modified`, `deleted` and `renamed`. A copy that
  was cut short at a line's end can't be told from an edit, and only the counts reveal it.
- **Stop at the first record that the directory refuses.** A later one may delete the entry that it
  was meant to replace.
- The reversal is for a directory that has had all of the changes. If only the first n records were
  applied, apply just its last n.

### The order of the records

The changes have the additions and renames, then the modifications, and then the deletions. The
reversal has the opposite steps, last first. Parents are added before their children, and deleted
after them.

An entry *names* another by a *reference*, which is a value of `member`, `uniqueMember`, `manager`,
`owner` or `managedBy`. An entry is added once those that it names have been added or renamed, and
is deleted before them. That can't be done in a *ring*, where entries lead back to one another by
those names and by their parents. Two new groups that name each other are a ring, and so is a new
unit whose manager moves into it. In a ring, parents still come first.

With `deletions_first`, the deletions go first, and the reversal ends by adding the leavers back.
But an entry can't be deleted until those under it have moved out, so it waits until just before the
modifications. So do the leavers above one that waits, and those that it names outside a ring, such
as a closed unit's manager from another unit.

## Edit a copy

Ask for each entry's ID when you export, since a rename needs it. The ID is the entry's `entryUUID`,
or else its `objectGUID`, which is the one to ask for in Active Directory.

    ldapsearch -b dc=example,dc=com '(objectClass=*)' '*' entryUUID > export.ldif

Each file has to end with a line break, and a copy of no bytes is refused.

### Add and delete entries

- To add an entry, write it into the copy. **It must never keep someone else's ID,** so if you start
  from another entry, remove its `entryUUID` and `objectGUID` lines. A repeated ID is refused, but
  typing over a leaver's entry is a rename, which gives the new person her account and password.
- To delete an entry, leave it out. Remove each reference to it too, or the files are refused.
  That's how the reversal knows to put a leaver back in her groups. A reference to an entry that's
  in neither file is allowed.
- A joiner who's to have a leaver's whole name takes two runs: delete in one, and add in the next.

### Change values

- **An entry that you edit must keep its ID,** or it's refused. That can't be checked if the export
  has no IDs.
- To change someone's groups, edit the groups, and leave `memberOf` as it was exported. A copy that
  changes which groups it names is refused, even if the group is edited to match or is deleted. So
  is a new entry that has it.
- Set a password in the directory itself, unless the entry is new or the export shows its
  `userPassword`. One that's typed into the copy is otherwise refused.
- Plain text takes one colon, so remove the second when you type over a base64 value. A new
  `userPassword`, `cn`, `sn`, `givenName` or `displayName` is refused unless it's UTF-8.

### Rename and move entries

- Keep the entry's ID, and edit its `dn:` line. Edit the value that it's named by too, such as `cn`,
  and the names of the entries under it, and the references to any of them.
- Unless both files have the ID, a new name is an addition and a deletion, and the account loses its
  password. An edit of just a name's spacing is refused, unless it's a rename.
- A name can't pass from one entry to another in one run. Free it in one, and take it in the next.

### What's left to the directory

Only the directory may write the IDs and the following *reserved* attributes. They're never written,
in any case or with any options, and editing one isn't a change.

- These are always reserved: `createTimestamp`, `modifyTimestamp`, `creatorsName`, `modifiersName`,
  `entryDN`, `entryCSN`, `structuralObjectClass`, `subschemaSubentry`, `hasSubordinates`,
  `numSubordinates`, `pwdChangedTime` and `memberOf`.
- These are reserved if the export has an `objectGUID` anywhere, as one from Active Directory does:
  `name`, `distinguishedName`, `objectSid`, `instanceType`, `whenCreated`, `whenChanged`,
  `uSNCreated`, `uSNChanged`, `sAMAccountType`, `badPwdCount`, `badPasswordTime`, `lastLogon`,
  `lastLogoff`, `lastLogonTimestamp`, `logonCount`, `dSCorePropagationData`, `directReports` and
  `managedObjects`.

With such an export, `pwdLastSet`, `lockoutTime` and `primaryGroupID` can be edited, but are left
out of additions, with no warning. So a new entry, or one that the reversal adds back, starts with
the directory's own values for them. Set others in a second run.

## Limits

Some mistakes are read as edits, and aren't refused:

- **A copy of one blank line or comment deletes everything,** as does one of just `version: 1`.
- **With deletions first and no IDs, a mistyped name deletes the account before the addition
  fails.** Without the option, the addition fails first, and you can stop there.
- An edited ID turns a rename into an addition and a deletion. A space after the ID is enough, and
  so is keeping just the `objectGUID` of an entry that has both kinds.
- A stray leading space joins a line to the one above. If that one is a comment, the line is
  dropped.
- Text that's typed after `::` can still pass as base64, if it decodes to UTF-8 or its attribute
  isn't checked.
- `ß` and `SS` differ in a name, as do `ı` and `I`, though a directory may match them. The same goes
  for an alias such as `commonName` for `cn`, an accent that's typed as two characters, and rare hex
  encodings such as BMPString.

The library only knows what the export shows:

- A hidden value of an attribute that's replaced whole is lost, and the reversal doesn't restore it.
  Those are the standard attributes that a directory can't compare, such as `jpegPhoto` and
  `facsimileTelephoneNumber`. [attributes.stet](attributes.stet) lists them.
- A deleted entry comes back with a new ID, and without a password that the export left out.
  **Its place in groups outside the export isn't restored.**
- `ldapsearch -LLL` leaves out what the check for an incomplete search reads, which is the `result:`
  and `pagedresults:` lines. With that flag, an export that stopped early looks whole.

A directory may refuse a record:

- An address can't always pass between two people who stay. They're modified in the order of their
  names, with either option, so one may gain it before the other loses it. Use two runs.
- A leaver who has to wait frees her address for a modification, but not for a new entry. That takes
  two runs too.
- Without `follows_renames`, the reversal puts a reference back before the rename that restores its
  name. A directory that checks references may refuse that, and may refuse an entry in a ring.
- With deletions first, a group's modification still drops a member who has just been deleted, which
  a directory that drops such references by itself will refuse. And the reversal puts her back in
  the group before it adds her entry, which one that checks references will refuse. With either
  kind, take leavers out of their groups in an earlier run.
- The lists of reserved attributes are fixed. If your directory reserves another, leave that out of
  the export. Nothing here has been tried on a real server.

## What's proved

Stet's prover checks these for every input, and the library can't be released unless they hold.

These hold for any contents of the two files:

- `ldif_compare` and `ldif_compare_with` don't panic or loop forever. Nor does `ldif_same_name`, for
  any two names.
- A refusal gives the number of a line that its file has. If a file can't be read, the refusal names
  that file, or the export if neither can.
- A file whose last line has no line break is refused, and so is a copy of no bytes.

These hold for the entries that were read from them, with just their IDs and reserved values set
aside:

- An entry whose ID is in both files is never added or deleted. The renames, taken together, give it
  its name in the copy. No rename is guessed without an ID.
- The changes add, modify and delete exactly the entries that still differ after the renames. The
  reversal has the opposite steps, last first, and the four counts are those of the records. Both
  files are laid out, byte for byte, as [layout.stet](layout.stet) says.
- No entry in the copy names one that the changes delete.
- An entry with an ID is only modified to match an entry of the copy that has the same ID.
- An addition has each of its entry's values once, apart from those that additions leave out. A
  modification leaves exactly the values that are wanted, and never adds one that's there or deletes
  one that isn't.
- In both files, parents are added before their children and deleted after them, whatever the
  entries name. In the changes, no entry is added or renamed before one that's above it in the copy.
- In both files, outside a ring, an entry is added after the added entries that it names, and
  deleted before the deleted ones. In the changes, it's also added after any rename records of the
  entries that it names.
- `deletions_first` doesn't alter the additions, renames, modifications or counts. Each entry that
  the copy lacks is still deleted once: either first, under the export's name, or just before the
  modifications, by the same record as without the option.
  - They all go first, unless an entry moves out from under one of them.
  - One that goes first leaves none of the export's entries under it.
  - If one waits, so do the leavers above it, and those that it names outside a ring.
  - The rules of order above hold among those that go first, and among those that wait.
- The files are refused in just these cases, allowing for renames, with or without
  `deletions_first`:
  - One of them has a name twice, an ID twice, or an entry with two values for its ID.
  - An entry to be added or deleted has no value that an addition would write.
  - There's a rename, and it has one of faults 2 to 7 in NOTES.md or gives two entries one name. That
    the checks find just those faults is only tested.
  - A name that one entry gets and a name that another gives up differ only in spacing.
  - An entry that's in both has a password in the copy, and none in the export.
  - The changes or the reversal would delete an entry that still has another under it, as far as
    the files show.
  - An edited attribute is both with and without `;binary` in one file's entry.
  - The copy changes which groups a `memberOf` names. That the check finds just those changes is
    only tested.
  - An entry in the copy names one that would be deleted.
  - An entry to be modified has an ID in the export, and lacks it in the copy.
  - The copy gives an entry a new name or password that isn't UTF-8. That the check finds just those
    values is only tested.

And this holds for each line that's written:

- Any value, including binary data and leading spaces, is encoded in printable ASCII. The library's
  own reader unfolds that line to the same label and bytes, and stops just where it ends. So no
  value can add a line of its own.

Less is proved when there's a rename. These are only tested:

- What a rename's own record says, and the `dn:` line that modifies or deletes an entry at or under
  a renamed one, or adds it back.
- Which values an entry has after the renames, and so whether its modification is right. That goes
  for the renamed entries, and with `follows_renames` for every entry, even one that the reversal
  adds back.
- That entries are only taken for a ring if they really are in one. With `deletions_first`, that's
  only tested even if there's no rename.

The proofs always take some things as given: which names and attributes are the same, which names
differ only in spacing, which name is another's parent, which entries an entry names, what its ID
is, and which attributes are passwords, are left to the directory, are replaced whole or mix
`;binary`. The layout, and what an operation does to a directory, are our reading of RFC 2849 and
RFC 4511.

They also assume that the directory holds just what the export shows, and compares values byte for
byte. A real one may refuse a record, as when `A@example.com` is added beside `a@example.com`. And
the reversal can't restore what the export left out, such as a deleted account's password.

## What's only tested

The tests use examples, and inputs that are drawn at random. None uses a real server.

- A strict model of a server accepts the files, and the reversal's last n records undo the first n
  changes, for drawn trees whose files leave out some ancestors
  ([tests/round_trip.tests](tests/round_trip.tests)).
- Each rename applies in its turn on the same model, and is undone from every point. That covers
  `deleteoldrdn`, rewritten references, waiting for a member's unit, and which renames are refused
  ([tests/reorganizing.tests](tests/reorganizing.tests)). Spellings and the lines that are blamed
  have examples ([tests/renaming.tests](tests/renaming.tests)).
- With `deletions_first`, each record applies in its turn, the directory ends up the same, and just
  the right deletions wait. The drawn trees and reorganizations are run both ways, and so are drawn
  closures of units. The model has no unique attributes, and doesn't drop or check references to a
  deleted entry. [tests/deleting_first.tests](tests/deleting_first.tests) has examples.
- A file is read into the right entries, or is refused at the right line. Drawn exports are damaged,
  and compared with a plain reader ([tests/damage.tests](tests/damage.tests)).
- Names are matched, and their parents are found, as a plain parser does it. They're drawn in all
  kinds of escaping, and with typing mistakes ([tests/spelling.tests](tests/spelling.tests)).
- Names that differ only in spacing are found, and the first in the copy is blamed
  ([tests/spacing.tests](tests/spacing.tests)).
- The entries that an entry names are found, and records stay in the order of their names if that
  will do ([tests/references.tests](tests/references.tests)).
- The spellings of one attribute are matched, those that mix `;binary` are found, and the listed
  attributes are replaced whole. That list hasn't been checked against a schema.
- Passwords are recognized, and the first entry to gain one is blamed
  ([tests/passwords.tests](tests/passwords.tests)).
- The right value is taken for an entry's ID, and IDs are never written
  ([tests/ids.tests](tests/ids.tests)).
- The right attributes are left to the directory, and are never written. Drawn reorganizations give
  the same files with and without reserved values ([tests/reserved.tests](tests/reserved.tests)).
- Just the right edits of `memberOf` are refused
  ([tests/memberships.tests](tests/memberships.tests)).
- Just the right binary names and passwords are refused, and the right fault is blamed if a copy has
  several ([tests/slips.tests](tests/slips.tests)).
- Most of the limits above have examples ([tests/limits.tests](tests/limits.tests)).
- The scripts in [test/](test) run both of this page's examples, and try the C interface and the
  small caller with several threads, a lack of memory, large files and a kill while it saves. They
  need cc and python3.
