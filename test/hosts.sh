#!/bin/sh
# Builds the library for C, and tests it through its header and through the small caller.
. hosts/c/build_for_test.sh

compile api_test
"$work/api_test"
python3 hosts/c/readme_test.py "$work/c"
python3 hosts/c/saving_test.py "$work/ldifdiff"

cp examples/*.ldif "$work"
cd "$work"

# Expects an exit code and the start of a message, and that neither new file is left behind.
expect_failure() {
  code=$1 message=$2 status=0
  shift 2
  ./ldifdiff "$@" 2> errors || status=$?
  test "$status" = "$code"
  grep -q "^$message" errors
  test ! -e new-changes
  test ! -e new-undo
}

test "$(./ldifdiff export.ldif edited.ldif got-changes got-undo)" = "2 added, 2 modified, 1 deleted"
test "$(stat -c %a got-undo)" = 600

printf 'dn: cn=Lee\nentryUUID: 1\ncn: Lee\n\ndn: cn=Desk\nmember: cn=Lee\n' > lee.ldif
sed s/Lee/Fox/ lee.ldif > fox.ldif
test "$(./ldifdiff lee.ldif fox.ldif changes-1 undo-1)" = "0 added, 1 modified, 0 deleted, 1 renamed"
test "$(./ldifdiff --follows-renames lee.ldif fox.ldif changes-2 undo-2)" = "0 added, 0 modified, 0 deleted, 1 renamed"

# Bob leaves, and Desk needs no modification if the directory follows renames.
{ cat lee.ldif; printf '\ndn: cn=Bob\ncn: Bob\n'; } > bob.ldif
types_in() { sed -n 's/^changetype: //p' "$1" | paste -s -d ' '; }
test "$(./ldifdiff --deletions-first bob.ldif fox.ldif changes-3 undo-3)" = "0 added, 1 modified, 1 deleted, 1 renamed"
test "$(types_in changes-3); $(types_in undo-3)" = "delete modrdn modify; modify modrdn add"
./ldifdiff --deletions-first --follows-renames bob.ldif fox.ldif changes-4 undo-4 > /dev/null
./ldifdiff --follows-renames --deletions-first bob.ldif fox.ldif changes-5 undo-5 > /dev/null
test "$(types_in changes-4); $(types_in undo-4)" = "delete modrdn; modrdn add"
cmp changes-4 changes-5
cmp undo-4 undo-5

printf 'dn: cn=Lee, Ann\ncn: Ann\n' > bad.ldif
expect_failure 1 "line 1 of the edited copy: the name" export.ldif bad.ldif new-changes new-undo
printf 'dn: cn=Ann\nmail: ann@exam' > cut.ldif
expect_failure 1 "line 2 of the export: the file may be cut short; .* needs a line break" cut.ldif edited.ldif new-changes new-undo
expect_failure 1 "line 1 of the edited copy: the file is empty" export.ldif /dev/null new-changes new-undo
printf 'dn: cn=Ann\ncn: Ann\n' > ann.ldif
{ cat ann.ldif; echo "userPassword: new"; } > reset.ldif
expect_failure 1 "line 1 of the edited copy: set the password in the directory itself" ann.ldif reset.ldif new-changes new-undo
expect_failure 1 "missing.ldif: " export.ldif missing.ldif new-changes new-undo
expect_failure 1 "c: " export.ldif c new-changes new-undo
expect_failure 1 "got-undo: " edited.ldif export.ldif new-changes got-undo
expect_failure 1 "got-changes: " edited.ldif export.ldif got-changes new-undo
expect_failure 2 "usage: " export.ldif
expect_failure 2 "usage: " --follows-renames export.ldif edited.ldif new-changes
expect_failure 2 "usage: " --deletions-first export.ldif edited.ldif new-changes
expect_failure 1 "new-undo: " export.ldif edited.ldif new-undo new-undo
expect_failure 1 "missing/changes: " export.ldif edited.ldif missing/changes new-undo
test -z "$(ls | grep -F .part-)"

# A limit on the size of files kills the caller partway through a group's members.
{ echo "dn: cn=Staff"; seq -f "member: cn=Person %g" 1000; } > group.ldif
status=0
(ulimit -c 0; ulimit -f 4; exec ./ldifdiff /dev/null group.ldif new-changes new-undo) || status=$?
test "$(kill -l "$status")" = XFSZ
test ! -e new-changes
test ! -e new-undo

cmp got-changes changes.ldif
cmp got-undo undo.ldif
