# Notes

## Rules that must always hold
1. With any options, applying the changes makes the directory match the edited copy, and touches
   nothing else. Rules 1 and 2 don't cover the values that README.md leaves to the directory.
2. Every record applies in its turn, and the reversal's last n records exactly undo the first n
   changes. So the whole reversal restores every value, including binary values and leading spaces.
3. In both files, parents are added before their children and deleted after them, whatever the
   entries name, so no entry is ever without its parent. Outside a ring (see README.md), an entry is
   added after the new entries that it names. In the changes, it also waits for the renamed ones to
   have their new names.
4. An entry whose ID is in both files is never added or deleted, and no rename is guessed without
   an ID.
5. Names that differ only in escaping or case are the same entry, and different names never are.
   Case is folded one character at a time, by Unicode's simple folding. So `É` matches `é`, but `ß`
   doesn't match `SS`, and `ı` doesn't match `I`.
6. A file that can't be understood is refused, with its line. It never yields a guess, and never
   crashes the tool.
7. After the changes, no entry in the copy names one that they deleted.

## Other rules

### Reading
- Files are UTF-8, with LF or CR LF, and may begin with a byte order mark. `version: 1` is optional,
  and an export may have no bytes.
- A lone CR isn't a line break, and a byte order mark alone counts as a line.
- Inside an entry, `version:`, `result:` and a search's other notes are attributes, so a lost blank
  line adds them to the entry above.
- Spaces at the end of a plain value are kept. Those at its start are only kept in base64.
- A value from a URL (`:<`) is refused, as is base64 that's cut short.
- `changetype: add` straight after `dn:` is ignored, since ldifde exports that. Any other change
  record is refused, and so is an entry with no attributes.
- ldapsearch's referrals and its result are skipped, along with a `sortResult:`, whatever that says.
  A file that admits to being incomplete is refused: by a result other than 0, by `;range=`, or by a
  cookie in its last `pagedresults:` line.

### Names
- Escaping covers `\,`, `\2C`, quoted values, and strings in `#` hex, apart from rare encodings such
  as BMPString and TeletexString. Unescaped spaces around `,`, `+` and `=` don't count, and nor does
  the order of `cn=a+uid=7`. An escaped space does count.
- Case is ignored even where a directory counts it, as in `automountKey`.
- A name with a bare `;` or a zero byte is refused.
- Two names differ only in spacing if they match once each run of spaces and tabs in a value,
  escaped or not, counts as one space, and as none at either end.
- An entry's parent needn't be in either file.
- A reference may have any options, and is matched as a name. A value that isn't a name, or names
  the entry itself, has no bearing on the order. A `uniqueMember` is matched whole, so
  `uid=ann,dc=x#'01'B` doesn't name Ann.

### Attributes and values
- An attribute's case, and the order of its options, don't count. In an entry or a name, an alias or
  a number is another attribute, so `cn`, `commonName` and `2.5.4.3` differ.
- An attribute's values are a set, so their order and any repeats aren't changes, and aren't
  restored. They're compared byte for byte, even if they hold names, as `member` does.
- The library has no schema. It's for the directory to refuse an edit that breaks one, such as
  removing the value that an entry is named by.

### IDs and renames
- An ID is just its bytes, even if there are none, whichever of `entryUUID` and `objectGUID` holds
  it. Those count in any case and with any options.
- An entry whose ID isn't in the other file matches by name, allowing for renames above it.
- An entry under a renamed one has a record of its own only if its first component or its parent
  changes too.
- `newrdn` is spelled as in the copy, or in the reversal as in the export, without the spaces around
  it. `newsuperior` is only written if the parent changes.
- A naming value has to be in an attribute with no options, which may be a reserved one.
- `deleteoldrdn` is 0 if the entry is to keep an old naming value that its new name lacks, and
  otherwise 1. An ID that's a naming value is always kept.
- With `follows_renames`, a rewritten reference stands for any spelling of its new name in the same
  attribute of the copy, and so needs no modification.

### Refusals
A file whose last line has no line break is refused before any other fault in it is looked for. The
refusal gives that very line, even if it continues a folded one. A file in UTF-16 is told to be saved
as UTF-8, and a copy of no bytes is refused at line 1.

Two files that can each be read are refused for the first of these faults. The refusal gives the
first entry at fault in its file, and the export's if both have one. But 11 and 12 go by the
order of names, and 11 looks at the deletions first.
1. An entry repeats an earlier one's ID, or has two values for it.
2. A name passes from one entry to another, even inside a renamed unit. The copy is blamed.
3. The copy has an entry or a reference at or under an old name. If Sales becomes Trade and its Ann
   Lee becomes Ann Fox, `cn=Ann Lee,ou=Trade` counts as an old name, and `cn=Ann Fox,ou=Sales` as a
   new one.
4. The export has an entry under a new name, or with `follows_renames` a reference at or under one.
5. An entry that needs a rename record lacks one of its naming values, byte for byte.
6. A rename or its reversal would keep some of the naming values that it leaves, and drop others.
   The copy is blamed.
7. With `follows_renames`, a rename adds or drops a naming value that another rename rewrites.
8. An entry to be added or deleted has no value that an addition would write.
9. A name that one entry gets, by an addition or a rename, differs only in spacing from one that
   another gives up. The copy is blamed.
10. An entry that's in both files has `userPassword`, with any options, in just the copy. No other
    attribute is guarded, so an `authPassword` is added beside any that the export hides.
11. An entry is deleted from above one that's in the copy, or is added or renamed to be above one
    that's in the export. Or a subtree that's added or deleted skips a level, even above an entry
    that moves in or out.
12. An attribute is edited, even by a rename, and either file's entry has it both with and without
    `;binary`. Servers disagree on whether that's one attribute or two.

The last four are *slips*, which a directory would accept. The copy is blamed for each.

13. An entry's `memberOf` names other groups than in the export, or a new entry has one. Its values
    are one set, whatever their options. They're matched as names, and a renamed group's old and
    new names are one. A value that isn't a name is compared byte for byte.
14. An entry names one that's deleted, by the name that it has after any renames above it.
15. An entry needs a modification, and has an ID in the export that isn't its ID in the copy. So an
    `objectGUID` won't do beside a new `entryUUID`.
16. An entry gains a name or a password that isn't UTF-8, with any options, even by a rename. A
    value is new unless the export has it in that entry and attribute, with the same options.

### Writing
- A file is ASCII, folded at 76 columns, and is just `version: 1` if nothing changed.
- Each record uses the entry's name as it stands at that point. That's spelled as in the export,
  apart from what a rename has changed.
- Additions and renames are in the order of their new names, from the root down, if that keeps rule
  3. Otherwise what an entry needs is moved ahead of it, and a ring's entries go together, in the
  order of their names. Deletions are in the opposite order to the other file's additions. With
  `deletions_first`, those that go first are ordered among themselves, and so are those that wait.
- An entry that's deleted first comes back with the export's references, even with
  `follows_renames`.
- A modification names the values that it deletes and adds, so it keeps others that were added since
  the export, unless the attribute is replaced whole.
- The small caller saves both files or neither, and only their owner may read them. If it's killed,
  it may leave drafts with `.part-` in their names, or a whole reversal alone, but never part of a
  file under either name. It needs a file system that has hard links.
