# Reviews

## 2027-01-08, at 0b28d78

**No bug found.** Everything was run through the built C library. There was no real server, so what
a directory would do is from the RFCs or from README.md.

Tried:
- About 109,000 drawn reorganizations, with each choice of the two options, on a new model of a
  server. They had odd escaping, binary values, folding, rings, dangling references and ancestors
  that were left out. Each accepted pair made the copy and was undone, about 12,000 from every
  point.
- 150,000 damaged copies, with no crash, and every refusal at a line that its file has.
- Cases from the ticket, the root's name, one entry twice, and a change file as input.
- 100,000 renames, closing units or ties in spacing, a million references, and 1,500 nested renames.
  The slowest took 6 s.
- The small caller with a pipe, links, an existing output, and four runs saving to the same names.

### For the owner to decide

These follow the tickets or NOTES.md, but could hurt a user. The worst is first.

1. **With `--deletions-first`, stopping at a refused record no longer saves an account.** With no
   IDs, mistype `cn=Bob,ou=Sales,dc=x` as `cn=Bob,ou=Sale,dc=x`. By default the addition comes first,
   so it fails and Bob is safe. With the option he's deleted first, and loses his password. Respell
   a name as `commonName=Bob`, or with a no-break space or an accent in two characters, and both
   records would succeed, so nothing shows that the account was made anew. README.md doesn't warn of
   this. Should it, or should the option need IDs?
2. **A joiner who takes a leaver's whole name takes her account and password.** The export has
   `uid=desk,dc=x` with `entryUUID: 1` and `cn: Ann`. The copy has that name with `cn: Cy` and no ID,
   as README.md tells staff to write a new person. That's `1 modified`, even with `--deletions-first`.
   It's what handing on a `uid` looks like where entries are named by `uid`. README.md says that this
   takes two runs, but nothing refuses it.
3. **A reversal may stop partway on a directory that checks references.** README.md says so of rings
   and of `--deletions-first`. It's also so of a plain rename without `--follows-renames`: the
   reversal puts `cn=Ann Lee` back in her group while she's still `cn=Ann Fox`. And a deleted unit
   whose `managedBy` is one of its own staff is already a ring.
4. **Attributes that the directory keeps are written back.** Undoing a deletion from an Active
   Directory export adds `objectSid`, `whenCreated` and `memberOf`, so the deletion would work and
   its reversal be refused. A rename by search and replace also edits `name`, `distinguishedName` and
   `seeAlso`, even with `--follows-renames`.
5. **A leaver who waits still blocks a joiner** (the open question in NOTES.md). Sales closes, Ann
   moves out of it, and its `managedBy`, Zoe from outside it, leaves. If new Cy takes Zoe's `mail`,
   `--deletions-first` adds Cy before it deletes Zoe, and the result doesn't say that she waited.
6. **With both options, a group drops a leaver by a name that she never had.** If Sales becomes
   Trade and Ann leaves, the changes delete her under Sales, and then drop
   `member: cn=Ann Lee,ou=Trade,dc=x`. That needs a directory that rewrites dangling references.
7. **Some slips are read as deletions, and only the counts show it.** A copy of one blank line or one
   comment deletes everything. A space after Ann's `entryUUID` turns her rename into an addition and
   a deletion.
8. **A hidden value can be overwritten.** If the export leaves out Bob's `facsimileTelephoneNumber`,
   typing one replaces his, and the reversal leaves him with none.

## 2027-01-08, at 51e33bb

**One bug, in README.md's advice to C callers. No wrong change file was found.** This review looked
where the one above didn't, through the released C library. Again there was no real server.

### Bug: a caller that uses `ldif_TRY` as README.md says aborts after a successful call

- **Input:** README.md's C sample, with its call wrapped as in hosts/c/api_test.c, which README.md
  gives as the way to survive a lack of memory:

      ldif_Heap heap = {.limit = 1 << 20};
      ldif_ChangeFilesOrRefusal result;
      if (ldif_TRY(&heap, result = ldif_compare(/* as in the sample */)) != ldif_RETURNED) return 3;

- **Right:** it prints both files and exits with 0, as the sample does. That advice is for a tool
  that mustn't abort.
- **Seen:** the sample's `ldif_drop_ChangeFiles(&result.ok)` aborts with `free(): invalid pointer`,
  with or without a limit. It works if the drop is also inside `ldif_TRY(&heap, …)`, as
  `stet doc C-API` requires. README.md, ldif.h and api_test.c don't say or show that.

### Tried

- Whether the right pairs are refused, against a new model of the rules for names, subtrees and
  references: 5.5 million pairs of files with up to three entries each, from 14 names, and 800,000
  drawn pairs with references and both options. They all agreed. The 1.2 million that were accepted
  made the copy and were undone from every point, and just the right deletions waited.
- The order of those records. Three pairs had a ring only by way of a name in neither file, under a
  unit that moves. No order suits a directory that checks references there, so that isn't counted.
- The C interface under valgrind: 8,500 heap limits, input beside an unreadable page, small stacks,
  and results freed on another thread. No leak, stray read or race. README.md's sample as C++ too.
- Every character outside ASCII in a name, escaped and in its other cases, and attributes named
  like LDIF's keywords.
- 4.4 billion lines (27 s, and refused at the right one), 200,000 naming values in one name, values
  that differ only in the middle, and 1,200 groups that all name each other (4 s at worst).
- The small caller with closed or full standard streams, and one pipe for both inputs.

### For the owner to decide

These follow the tickets, NOTES.md or the RFC, or could fairly be wanted. The worst is first.

1. **The reversal may not put a leaver back in her groups.** Delete `cn=Ann,dc=x` and leave her as a
   `member` of Admins. That's `1 deleted`, though a reference that's left at a renamed entry's old
   name is refused. A directory that drops such references takes her out of Admins, and the reversal
   only adds her entry, with no error. One that doesn't gives Admins to the next `cn=Ann`.
2. **Text that's typed over a base64 value can be saved as garbage.** Change
   `userPassword:: e1NTSEF9YWJj` to `userPassword:: Welcome1`, and the password becomes six binary
   bytes. `cn:: Anna` and `sn:: Anderson` pass too, as does any word of 4, 8 or 12 letters.
   README.md doesn't tell staff to remove the second colon.
3. **One stray space can change or drop a value,** and each of these is just `1 modified`.
   `jpegPhoto: < file:///a.jpg` replaces the photo with that text, though `:<` is refused. An
   indented ` member: cn=B` is dropped if it follows a comment, and otherwise joins the member above,
   so that both go. A line of two spaces before a blank one adds a space to the value above.
4. **Some names that differ only in case are different entries,** despite rule 5 in NOTES.md.
   `cn=Weiß` to `cn=WEISS`, or `cn=Yıldız` to `cn=YILDIZ`, is an addition and a deletion if there's no
   ID. RFC 4518 matches the first pair. README.md's list of names that stay different has neither.
5. **An address can't always pass between two people who both stay.** Move `mail` from Zoe to Ann,
   and Ann gains it before Zoe loses it, even with `--deletions-first`. So on the owner's directory,
   which keeps `mail` unique, it depends on the order of their names.
6. **README.md's export command defeats the check for an incomplete search.** That check reads the
   `result:` and `pagedresults:` lines, which `ldapsearch -LLL` leaves out or makes comments. An
   export that ends in `# pagedresults: cookie=AgAAAAAAAAA=` is accepted.
7. **An entry with both IDs is destroyed if the copy keeps only `objectGUID`.** Its rename is then an
   addition and a deletion, though both files have the same `objectGUID`.
