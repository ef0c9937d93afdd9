// Why a pair of files was refused.

// `original` is the export, and `edited` is the copy.
pub table File | title: Str {
  original     | "the export"
  edited       | "the edited copy"
}

pub table Problem    | explanation: Str {
  stray_control      | "there's a zero byte or a lone carriage return; save the file as UTF-8"
  stray_continuation | "the line begins with a space, but there's no line for it to continue"
  no_colon           | "expected an attribute, a colon and a value"
  bad_base64         | "the value after :: isn't base64"
  not_utf8           | "the text isn't UTF-8"
  url_value          | "a value can't come from a URL; write it in base64"
  bad_version        | "only version 1 of LDIF is known"
  no_name            | "an entry has to begin with dn:"
  bad_name           | "the name after dn: is malformed; a comma in a value needs a backslash"
  second_name        | "there has to be a blank line before dn:"
  bad_attribute      | "the attribute's name is malformed"
  change_record      | "this is a change, and not an entry"
  no_attributes      | "the entry has no attributes"
  incomplete_search  | "the search that wrote this file didn't finish, so entries may be missing"
  duplicate_entry    | "an earlier entry has the same name"
  ancestor_deleted   | "this entry is under one that the edited copy deletes"
  ancestor_added     | "this entry is under one of the edited copy's new names, so that one is taken"
  missing_parent     | "this entry's parent is in neither file, yet an ancestor is added or deleted"
  mixed_binary       | "this entry has an edited attribute both with and without ;binary"
  respaced_name      | "this name differs only in spacing from one that the edited copy gives up"
  cut_short          | "the file may be cut short; if it isn't, its last line needs a line break"
  empty_copy         | "the file is empty, so it may not have been saved"
  hidden_password    | "set the password in the directory itself; the export may hide an old one"
  duplicate_id       | "an earlier entry has the same ID; a new one needs no entryUUID or objectGUID"
  two_ids            | "this entry has two values for its ID; keep just the directory's own"
  only_ids           | "an entry can't be added or deleted with only an ID or what the directory sets; include its attributes"
  name_taken         | "this name was another entry's; free it in one run, and take it in a second"
  left_at_old_name   | "this entry or a reference in it is at or under an old name; use the new one"
  no_naming_value    | "give this renamed entry each value in its name's first part, byte for byte"
  split_naming       | "a rename or its reversal can't keep just some naming values; use two runs"
  early_reference    | "a reference here is already at or under a new name; remove it in a first run"
  rewritten_naming   | "this entry is named by a reference that's rewritten; rename it in another run"
  edited_member_of   | "memberOf has to stay as it was exported; edit the group instead"
  names_leaver       | "this entry names one that the edited copy deletes; remove that reference too"
  lost_id            | "keep the export's ID if this is the same entry, and otherwise use two runs"
  garbled_text       | "a new name or password here decodes to binary; plain text takes one colon"
}

// Lines count from 1. A folded line has the number of its first part, unless the file stops inside
// it.
pub data Refusal { file: File, line: Int, problem: Problem }

// Says what's wrong and where, for a person to read. It quotes nothing from the files.
export fn Refusal.message(self) -> Text { "line {@line} of {@file.title}: {@problem.explanation}" }
