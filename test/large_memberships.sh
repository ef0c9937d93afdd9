#!/bin/sh
# Checks 100,000 people's groups through the small caller.
. hosts/c/build_for_test.sh
python3 hosts/c/large_test.py "$work/ldifdiff" memberships
