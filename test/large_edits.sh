#!/bin/sh
# Adds, modifies and deletes up to 400,000 entries through the small caller.
. hosts/c/build_for_test.sh
python3 hosts/c/large_test.py "$work/ldifdiff" edits
