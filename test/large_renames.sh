#!/bin/sh
# Renames 100,000 entries through the small caller.
. hosts/c/build_for_test.sh
python3 hosts/c/large_test.py "$work/ldifdiff" renames
