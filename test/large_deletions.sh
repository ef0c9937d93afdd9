#!/bin/sh
# Deletes up to 200,000 entries with --deletions-first, through the small caller.
. hosts/c/build_for_test.sh
python3 hosts/c/large_test.py "$work/ldifdiff" deletions
