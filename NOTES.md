# Notes

## Open questions
None.

## Rules that must always hold
1. Applying the changes makes the directory match the edited copy, and touches nothing else. This
   rule, and rules 2 and 8, don't cover the values that README.md leaves to the directory.
2. Applying the changes and then the reversal restores every value exactly, including binary
   values and leading spaces.
3. In both files, parents are added before their children and deleted after them, whatever the
   entries name.
4. Outside a ring, no entry is added before a new entry that it names, in either file. README.md
   says what a ring is.
5. Names that differ only in escaping or case are the same entry, and different names never are.
6. A file that can't be understood is refused, with its line. It never yields a guess, and never
   crashes the tool.
7. An entry whose ID is in both files is never added or deleted, and no rename is guessed without
   an ID.
8. Every record applies in its turn, no entry is ever without its parent, and the reversal's last n
   records exactly undo the first n changes.
9. In the changes, outside a ring, an entry is added only once the renamed entries that it names
   have their new names.
10. The directory ends up the same with `deletions_first` as without it.
11. After the changes, no entry in the copy names one that they deleted.

## Other rules

### Names
- Case doesn't count in a name. So a file can't hold two entries whose names differ only in case,
  and where a directory does count it, as in `automountKey`, a new case is ignored.
- Escaping covers `\,`, `\2C`, quoted values, and strings in `#` hex, apart from rare encodings such
  as BMPString and TeletexString. Unescaped spaces around `,`, `+` and `=` don't count, and nor does
  the order of `cn=a+uid=7`. An escaped space does count.
- The files are refused if a name that one entry gets, by an addition or a rename, differs only in
  spacing from one that another gives up. That is, they match once each run of spaces and tabs in a
  value, escaped or not, counts as one space, and as none at either end. The refusal gives the first
  such entry in the copy.
- Types are compared by spelling, apart from case, so `cn`, `commonName` and `2.5.4.3` differ.
- A name with a bare `;` or a zero byte is refused, and so is a file that has one name twice.
- A modified entry is named as the export spelled it, apart from what a rename has changed. A new
  spelling isn't a change.
- An entry's parent needn't be in either file. But deleting an entry from above one that's in the
  copy is refused, and so is adding or renaming one to be above an entry that's in the export. A
  subtree that's added or deleted can't skip a level either, even above an entry that moves in or
  out.

### IDs and renames
- `entryUUID` and `objectGUID` count in any case and with any options. An ID is just its bytes,
  even if there are none, whichever of the two holds it. The same value twice is one value.
- An entry whose ID isn't in the other file matches by name, allowing for renames above it.
- A half-renamed name is an old one. If Sales becomes Trade and its Ann Lee becomes Ann Fox,
  `cn=Ann Lee,ou=Trade` counts as an old name, and `cn=Ann Fox,ou=Sales` as a new one.
- An entry under a renamed one has a record of its own only if its first component or its parent
  changes too.
- `newrdn` is spelled as in the copy, or in the reversal as in the export, without the spaces around
  it. `newsuperior` is only written if the parent changes.
- `deleteoldrdn` is 0 if the entry is to keep an old naming value that its new name lacks, and
  otherwise 1. An ID that's a naming value is always kept.
- A naming value has to be in an attribute with no options.
- With `follows_renames`, a rewritten reference stands for any spelling of its new name in the same
  attribute of the copy. Other references are compared byte for byte.
- These are refused, in this order, and before spacing and passwords. Each refusal gives the first
  entry at fault in its file, and the export's if both have one.
  1. An entry repeats an earlier one's ID, or has two values for it.
  2. A name passes from one entry to another, even inside a renamed unit. The copy is blamed.
  3. The copy has an entry or a reference at or under an old name.
  4. The export has an entry under a new name, or with `follows_renames` a reference at or under one.
  5. An entry that needs a rename record lacks one of its naming values, byte for byte.
  6. A rename or its reversal would keep some of the naming values that it leaves, and drop others.
     The copy is blamed.
  7. With `follows_renames`, a rename adds or drops a naming value that another rename rewrites.
  8. An entry to be added or deleted has no value that an addition would write.

### Values
- An attribute's values are a set, so their order and any repeats aren't changes, and aren't
  restored. They're compared byte for byte, even if they hold names, as `member` does.
- An attribute's case, and the order of its options, don't count. An alias such as `fax` is taken
  for another attribute.
- An edit to an attribute is refused if either file's entry has it both with and without `;binary`,
  since servers disagree on whether that's one attribute or two. That includes an edit that a rename
  would make.
- The files are refused if an entry that's in both has `userPassword`, with any options, in the copy
  and none in the export, which may hide one. The refusal gives the first such entry in the copy.
  No other attribute is guarded, so an `authPassword` is added beside any that the export hides.
- The library has no schema. It's for the directory to refuse an edit that breaks one, such as
  removing the value that an entry is named by.
- A reserved attribute can still be a naming value, as in `name=Ann`. A rename's checks and its
  `deleteoldrdn` then treat it as any other.

### Slips
- These are refused after every other fault, in this order, and with any options. Each refusal gives
  the first entry at fault in the copy.
  1. An entry's `memberOf` names other groups than in the export, or a new entry has one. Its values
     are one set, whatever their options. They're matched as names, and a renamed group's old and
     new names are one. A value that isn't a name is compared byte for byte.
  2. An entry names one that's deleted, by the name that it has after any renames above it.
  3. An entry needs a modification, and has an ID in the export that isn't its ID in the copy. So an
     `objectGUID` won't do beside a new `entryUUID`. With `follows_renames`, a rewritten reference
     needs no modification.
  4. An entry gains a name or a password that isn't UTF-8, even by a rename. A value is new unless
     the export has it in that entry and attribute, with the same options.

### Reading
- Files are UTF-8, with LF or CR LF, and may begin with a byte order mark. `version: 1` is optional.
- A file whose last line has no line break is refused before any other fault in it is looked for.
  The refusal gives that very line, even if it continues a folded one. A lone CR isn't a line break,
  and a byte order mark alone counts as a line. A file in UTF-16 is told to be saved as UTF-8.
- A copy of no bytes is refused at line 1. An export may have none.
- Inside an entry, `version:`, `result:` and a search's other notes are attributes, so a lost blank
  line adds them to the entry above.
- Spaces at the end of a plain value are kept. Those at its start are only kept in base64.
- A value from a URL (`:<`) is refused, as is base64 that's cut short.
- `changetype: add` straight after `dn:` is ignored, since ldifde exports that. Any other change
  record is refused, and so is an entry with no attributes.
- ldapsearch's referrals and its result are skipped, along with a `sortResult:`, whatever that says.
  A file that admits to being incomplete is refused: by a result other than 0, by `;range=`, or by a
  cookie in its last `pagedresults:` line.

### Writing
- By default, each file has its additions, then its modifications, then its deletions. Renames are
  among the additions in the changes, and among the deletions in the reversal. Each record uses the
  entry's name as it stands at that point.
- With `deletions_first`, the changes have the deletions, then the additions and renames, then the
  modifications, and the reversal mirrors that. The rules of order apply within each part. An entry
  that's deleted first goes by the export's name, and comes back with the export's references. The
  other records, the counts and the refusals are the same as without the option.
- A deletion waits if an entry moves out from under it. So does that of an entry that's above one
  that waits, or that one names outside a ring. Those that wait are a part of their own, just before
  the modifications, and their records are the same as without the option.
- A file is ASCII, folded at 76 columns, and is just `version: 1` if nothing changed.
- An entry names another by a value of `member`, `uniqueMember`, `manager`, `owner` or `managedBy`,
  with any options. Those are matched as names, so escaping and case don't count. A value that isn't
  a name, or names the entry itself, has no bearing on the order. A `uniqueMember` is matched whole,
  so `uid=ann,dc=x#'01'B` doesn't name Ann.
- Additions and renames are in the order of their new names, from the root down, if that keeps rules
  3, 4 and 9. Otherwise what an entry needs is moved ahead of it, and a ring's entries go together,
  in the order of their names. Deletions are in the opposite order to the other file's additions.
- A modification names the values that it deletes and adds, so it keeps others that were added since
  the export. The exceptions are the standard attributes that a directory can't compare, such as
  `jpegPhoto`, which are replaced whole. entries.stet lists them.
- The small caller saves both files or neither, and only their owner may read them. If it's killed,
  it may leave drafts with `.part-` in their names, or a whole reversal alone, but never part of a
  file under either name. It needs a file system that has hard links.
