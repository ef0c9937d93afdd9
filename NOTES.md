# Notes

## Open questions
- **Does case matter in a name?** SPEC.md only speaks of escaping. Directories ignore case in
  `cn`, `ou`, `dc` and `uid`, so `CN=Ann` and `cn=ann` are one entry here too. Otherwise a change
  of case would delete an account. The price is that a file can't hold two entries whose names
  differ only in case.
- **Should a new name be a rename?** SPEC.md lists additions, changes and deletions, so an entry
  whose name was edited is added under the new name and deleted under the old one. It loses
  whatever the export didn't show, such as its password.
- **Who leaves out the attributes that the directory keeps for itself,** such as `entryUUID`? The
  library has no schema, so it treats them like any other, and the directory may refuse them when
  a deleted entry is added back. The tool should export only what it may write.

## Rules that must always hold
1. Applying the changes makes the directory match the edited copy, and touches nothing else.
2. Applying the changes and then the reversal restores every value exactly, including binary
   values and leading spaces.
3. In both files, parents are added before their children and deleted after them.
4. Names that differ only in escaping are the same entry, and different names never are.
5. A file that can't be understood is refused, with its line. It never yields a guess, and never
   crashes the tool.
