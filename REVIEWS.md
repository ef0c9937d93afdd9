# Reviews

## 2027-01-08, at 0b28d78

**No bug found.** Everything was run through the built C library. There was no real server, so what
a directory would do is from the RFCs or from README.md.

Tried:
- About 109,000 drawn reorganizations, with each choice of the two options, on a new model of a
  server. They had odd escaping, binary values, folding, rings, dangling references and ancestors
  that were left out. Each accepted pair made the copy and was undone, about 12,000 from every
  point.
- 150,000 damaged copies, with no crash, and every refusal at a line that its file has.
- Cases from the ticket, the root's name, one entry twice, and a change file as input.
- 100,000 renames, closing units or ties in spacing, a million references, and 1,500 nested renames.
  The slowest took 6 s.
- The small caller with a pipe, links, an existing output, and four runs saving to the same names.

### For the owner to decide

These follow the tickets or NOTES.md, but could hurt a user. The worst is first.

1. **With `--deletions-first`, stopping at a refused record no longer saves an account.** With no
   IDs, mistype `cn=Bob,ou=Sales,dc=x` as `cn=Bob,ou=Sale,dc=x`. By default the addition comes first,
   so it fails and Bob is safe. With the option he's deleted first, and loses his password. Respell
   a name as `commonName=Bob`, or with a no-break space or an accent in two characters, and both
   records would succeed, so nothing shows that the account was made anew. README.md doesn't warn of
   this. Should it, or should the option need IDs?
2. **A joiner who takes a leaver's whole name takes her account and password.** The export has
   `uid=desk,dc=x` with `entryUUID: 1` and `cn: Ann`. The copy has that name with `cn: Cy` and no ID,
   as README.md tells staff to write a new person. That's `1 modified`, even with `--deletions-first`.
   It's what handing on a `uid` looks like where entries are named by `uid`. README.md says that this
   takes two runs, but nothing refuses it.
3. **A reversal may stop partway on a directory that checks references.** README.md says so of rings
   and of `--deletions-first`. It's also so of a plain rename without `--follows-renames`: the
   reversal puts `cn=Ann Lee` back in her group while she's still `cn=Ann Fox`. And a deleted unit
   whose `managedBy` is one of its own staff is already a ring.
4. **Attributes that the directory keeps are written back.** Undoing a deletion from an Active
   Directory export adds `objectSid`, `whenCreated` and `memberOf`, so the deletion would work and
   its reversal be refused. A rename by search and replace also edits `name`, `distinguishedName` and
   `seeAlso`, even with `--follows-renames`.
5. **A leaver who waits still blocks a joiner** (the open question in NOTES.md). Sales closes, Ann
   moves out of it, and its `managedBy`, Zoe from outside it, leaves. If new Cy takes Zoe's `mail`,
   `--deletions-first` adds Cy before it deletes Zoe, and the result doesn't say that she waited.
6. **With both options, a group drops a leaver by a name that she never had.** If Sales becomes
   Trade and Ann leaves, the changes delete her under Sales, and then drop
   `member: cn=Ann Lee,ou=Trade,dc=x`. That needs a directory that rewrites dangling references.
7. **Some slips are read as deletions, and only the counts show it.** A copy of one blank line or one
   comment deletes everything. A space after Ann's `entryUUID` turns her rename into an addition and
   a deletion.
8. **A hidden value can be overwritten.** If the export leaves out Bob's `facsimileTelephoneNumber`,
   typing one replaces his, and the reversal leaves him with none.
