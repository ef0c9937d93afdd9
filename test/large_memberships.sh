#!/bin/sh
# Checks 100,000 people's groups through the small caller.
set -e
work=$(mktemp -d)
trap 'rm -rf "$work"' EXIT

stet build --lib c ldif.stet -o "$work/c"
cc -O2 -iquote "$work/c" hosts/c/ldifdiff.c "$work/c/libldif.a" -pthread -o "$work/ldifdiff"
python3 hosts/c/large_test.py "$work/ldifdiff" memberships
