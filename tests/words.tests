// Builds small directories for the tests of single modules.

import /directories { Directory }
import /refusals { File }

// Takes words such as `ou=a,dc=x/blue`, which is an entry's name and its value for the attribute.
// A word may be just a name. Each entry takes three lines.
pub fn directory_of(file: File, attribute: Str, words: Str) -> Directory {
  records = words.words().map(word => {
    (name, given) = word.cut('/')
    line = if given is some(value) { "{attribute}: {value}" } else { "objectClass: top" }
    "dn: {name}\n{line}\n\n"
  })

  Directory.read(file, "{records.join("")}\n")
}
