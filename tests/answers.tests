// Puts the library's answers in forms that are short enough to write out.

import /ldif { ChangeFiles, Options, compare_with }
import /refusals { File, Problem }

// Returns the numbers of entries that are added, modified, deleted and renamed.
pub fn counts(files: ChangeFiles) -> Text {
  "+{files.added} ~{files.modified} -{files.deleted} >{files.renamed}"
}

pub fn refusal(original: Str, edited: Str, options: Options = Options {}) -> (File, Int, Problem)? {
  _ = compare_with(original, edited, options) catch found {
    return (found.file, found.line, found.problem)
  }

  none
}
