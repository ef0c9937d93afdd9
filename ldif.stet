// Compares an LDIF export of a directory with an edited copy, and writes a change file and the file
// that undoes it.

import ./names { Name }

// Says whether two distinguished names are of the same entry. Returns none if either is malformed.
export fn same_name(a: Str, b: Str) -> Bool? { (try Name.parse(a)).key == (try Name.parse(b)).key }
