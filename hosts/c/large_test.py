"""Runs the caller on large files, and applies what it writes.

Usage: CALLER edits|renames|memberships|deletions
"""
import base64
import random
import subprocess
import sys
import tempfile
import time
from collections import defaultdict
from pathlib import Path

RESERVED = (b"objectGUID", b"distinguishedName", b"memberOf")


def line(label, value):
    if value.isascii() and value.decode().isprintable() and value == value.strip():
        text = label + b": " + value
    else:
        text = label + b":: " + base64.b64encode(value)
    return b"\n ".join(text[at : at + 70] for at in range(0, len(text), 70)) + b"\n"


def ldif(directory):
    return b"version: 1\n" + b"\n".join(
        line(b"dn", name) + b"".join(line(*field) for field in fields)
        for name, fields in directory.items()
    )


def parse_line(text):
    label, _, value = text.partition(b":")
    return label, base64.b64decode(value[1:]) if value.startswith(b":") else value.strip()


def modified(fields, lines):
    values, verb = defaultdict(set), None
    for label, value in fields:
        values[label].add(value)
    for label, value in lines:
        if verb is None:
            verb = label
            if verb == b"replace":
                values[value].clear()
        elif label == b"-":
            verb = None
        elif verb == b"delete":
            values[label].remove(value)
        else:
            assert value not in values[label]
            values[label].add(value)
    return {(label, value) for label in values for value in values[label]}


def rename(directory, name, lines):
    """Only a unit has entries under it here, and only a unit's rename rewrites references."""
    first, _, parent = name.partition(b",")
    new_name = lines[b"newrdn"] + b"," + lines.get(b"newsuperior", parent)
    assert new_name not in directory and lines[b"deleteoldrdn"] == b"1"
    directory[new_name] = directory.pop(name) - {naming_field(name)} | {naming_field(new_name)}
    if first.startswith(b"ou="):
        entries = replaced(directory, name, new_name)
        directory.clear()
        directory.update(entries)


def naming_field(name):
    return tuple(name.partition(b",")[0].split(b"="))


def replaced(directory, old, new):
    return {
        name.replace(old, new): {(label, value.replace(old, new)) for label, value in fields}
        for name, fields in directory.items()
    }


def applied(directory, changes):
    directory = dict(directory)
    for record in changes.replace(b"\n ", b"").split(b"\n\n")[1:]:
        (_, name), (_, change_type), *lines = map(parse_line, record.splitlines())
        if change_type == b"add":
            assert name not in directory
            assert all(value in directory for label, value in lines if label == b"manager")
            directory[name] = set(lines)
        elif change_type == b"delete":
            del directory[name]
        elif change_type == b"modrdn":
            rename(directory, name, dict(lines))
        else:
            directory[name] = modified(directory[name], lines)
    return directory


def without_reserved(directory):
    return {
        name: {field for field in fields if field[0] not in RESERVED}
        for name, fields in directory.items()
    }


def check(title, before, after, *flags):
    with tempfile.TemporaryDirectory() as folder:
        paths = [Path(folder, name) for name in ("export", "edited", "changes", "undo")]
        size = paths[0].write_bytes(ldif(before)) + paths[1].write_bytes(ldif(after))
        start = time.monotonic()
        command = [sys.argv[1], *flags, *paths]
        subprocess.run(command, check=True, stdout=subprocess.DEVNULL, timeout=60)
        print(f"{title}: {size / 1e6:.0f} MB in {time.monotonic() - start:.2f} s")
        before, after = without_reserved(before), without_reserved(after)
        assert applied(before, paths[2].read_bytes()) == after
        assert applied(after, paths[3].read_bytes()) == before


def name_of(number):
    return b"cn=Person\\, %d,ou=Site %d,ou=People,dc=example,dc=com" % (number, number % 50)


def person(number, revision):
    fields = {(b"attribute%d" % i, b"value %d of person %d" % (i, number)) for i in range(7)}
    guid = random.Random(number).randbytes(16)
    fields |= {(b"objectGUID", guid), (b"badge", guid)}
    return fields | {(b"description", b"  revision %d" % revision)}


def group(numbers):
    return {b"cn=Everyone": {(b"member", name_of(number)) for number in numbers}}


def chain(label, numbers):
    """Each person names the next, and the last is named but isn't in it."""
    return {name_of(a): {(label, name_of(b))} for a, b in zip(numbers, numbers[1:])}


def wide_entry(numbers):
    return {b"cn=Wide": {(b"photo;x-%d" % number, b"a") for number in numbers}}


def photo(seed):
    return {b"cn=Ann": {(b"jpegPhoto", random.Random(seed).randbytes(10_000_000))}}


def check_edits():
    company = {name_of(n): person(n, 0) for n in range(100_000)}
    check("a company", company, {name_of(n): person(n, n % 10 == 0) for n in range(1000, 101_000)})
    check("everyone leaves", company, {})
    check("a large group", group(range(300_000)), group(range(100_000, 400_000)))
    check("many attributes", wide_entry(range(100_000)), wide_entry(range(50_000, 150_000)))
    check("a large photo", photo(1), photo(2))
    check("a deep name", {b"ou=a," * 500_000 + b"dc=x": {(b"ou", b"a")}}, {})

    units = [b"ou=Site %d," % site for site in range(50)] + [b""]
    parents = {unit + b"ou=People,dc=example,dc=com": {(b"objectClass", b"top")} for unit in units}
    check("a whole new subtree", {}, company | parents)

    boss = {name_of(0): person(0, 0)}
    managers = chain(b"manager", range(200_000, -1, -1))
    ring = chain(b"owner", [*range(200_001, 400_000), 200_001])
    check("a long chain replaces a ring", boss | ring, boss | managers | group(range(200_000)))


def check_renames():
    sales = {b"ou=Sales,dc=x": {(b"ou", b"Sales"), (b"objectGUID", b"1")}}
    staff = {
        b"cn=Lee %d,ou=Sales,dc=x" % n: person(n, 0)
        | {(b"cn", b"Lee %d" % n), (b"manager", b"cn=Lee %d,ou=Sales,dc=x" % (n // 2))}
        for n in range(100_000)
    }
    check("everyone is renamed", staff, replaced(staff, b"Lee", b"Fox"))

    unit = sales | staff | {b"ou=a," * 500_000 + b"ou=Sales,dc=x": {(b"ou", b"a")}}
    check("a large unit is renamed", unit, replaced(unit, b"Sales", b"Trade"), "--follows-renames")


def check_memberships():
    """Each memberOf has a new name, and each member has to be looked for among the leavers."""
    def domain(numbers, team):
        fields = {(b"cn", team), (b"objectGUID", b"1")}
        return {b"cn=%s,dc=x" % team: fields | group(numbers)[b"cn=Everyone"]} | {
            name_of(n): person(n, 0)
            | {(b"distinguishedName", name_of(n)), (b"memberOf", b"cn=%s,dc=x" % team)}
            for n in numbers
        }

    before, after = domain(range(100_000), b"Desk"), domain(range(10_000, 100_000), b"Help")
    check("a large group is renamed, and loses its leavers", before, after)

    def in_many_groups(kind):
        return {b"cn=Ann": {(b"memberOf", b"%s=%d" % (kind, n)) for n in range(300_000)}}

    check("many groups are respelled", in_many_groups(b"cn"), in_many_groups(b"CN"))


def check_deletions():
    leavers = {name_of(n): person(n, 0) for n in range(100_000)}
    joiners = {name_of(n): person(n, 0) for n in range(100_000, 200_000)}
    check("everyone is replaced", leavers, joiners, "--deletions-first")

    # The unit waits for Ann to move out, and so does the whole chain that it names.
    sales = {b"ou=Sales,dc=x": {(b"manager", name_of(1))}}
    managers = chain(b"manager", range(1, 200_000)) | {name_of(199_999): {(b"cn", b"Last")}}
    ann = {b"cn=Ann,ou=Sales,dc=x": {(b"cn", b"Ann"), (b"objectGUID", b"1")}}
    moved = replaced(ann, b"Sales", b"Trade")
    check("a long chain waits", sales | managers | ann, moved, "--deletions-first")


{
    "edits": check_edits,
    "renames": check_renames,
    "memberships": check_memberships,
    "deletions": check_deletions,
}[sys.argv[2]]()
