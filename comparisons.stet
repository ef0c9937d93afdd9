// An export and its copy, with their entries matched.

import ./directories { Directory, is_sorted_by_name }
import ./entries { Entry }
import ./refusals { Refusal }
import ./renames { Renames, no_renames }

pub data Comparison {
  original: Directory,
  edited: Directory,
  // The renames that lead from the export to the copy, and those that lead back.
  forward: Renames,
  back: Renames,
  // A leaver is an entry of the export that the copy lacks. These are their keys after the renames.
  leaver_keys: Set<List<u8>>,
}

// Reads both files. It's the export that says which attributes are reserved in both.
pub fn Comparison.read(original: [u8], edited: [u8], follows_renames: Bool) -> Comparison
    fails Refusal {
  claim if Directory.read(:original, original) fails refusal { fails refusal }
  claim if Directory.read(:original, original) returns first {
    (if Directory.read(:edited, edited, first.dialect) fails refusal { fails refusal })
      and if Directory.read(:edited, edited, first.dialect) returns second {
        succeeds and result == Comparison.of(first, second, follows_renames)
      }
  }

  claim if succeeds {
    (original.is_empty() or original.last() == '\n') and edited.last() == '\n'
  }

  claim if succeeds { result.edited.dialect == result.original.dialect }

  first = Directory.read(:original, original)
  second = Directory.read(:edited, edited, first.dialect)
  Comparison.of(first, second, follows_renames)
}

pub fn Comparison.of(
  take original: Directory,
  take edited: Directory,
  follows_renames: Bool = false,
) -> Comparison {
  claim result.original == old original and result.edited == old edited
  claim result.forward == Renames.between(old original, old edited, follows_renames)
  claim result.knows_leavers()

  forward = Renames.between(original, edited, follows_renames)
  back = if forward.list.is_empty() {
    copy forward
  } else {
    Renames.between(edited, original, follows_renames)
  }

  leaver_keys = Side { own: original, other: edited, renames: forward }.missing_keys()
  Comparison { original, edited, forward, back, leaver_keys }
}

pub spec fn Comparison.is_leaver(self, entry: Entry) -> Bool { @sides().0.is_missing(entry) }

// Whether `leaver_keys` is right.
pub spec fn Comparison.knows_leavers(self) -> Bool {
  every key: List<u8> {
    @leaver_keys.has(key) == any entry in @original.entries {
      @is_leaver(entry) and @forward.new_key(entry.name.key) == key
    }
  }
}

// Returns a copy of each leaver, as it is before any rename.
pub fn Comparison.leavers(self) -> List<Entry> {
  proved require @knows_leavers()

  claim @are_leavers(result) and is_sorted_by_name(result)

  @original.entries.filter(entry => @leaver_keys.has(@forward.renamed_key(entry.name.key)))
}

pub spec fn Comparison.are_leavers(self, leavers: [Entry]) -> Bool {
  (every entry in leavers { @original.entries.has(entry) and @is_leaver(entry) })
    and (every entry in @original.entries { leavers.has(entry) or not @is_leaver(entry) })
}

// The two files as seen from one of them, with the renames that lead to the other. The reversal has
// to be as safe as the changes, so most checks are made from each side.
pub data Side { own: read Directory, other: read Directory, renames: read Renames }

// Returns the export's side, and then the copy's.
pub fn Comparison.sides(self) -> (Side, Side) {
  (
    Side { own: @original, other: @edited, renames: @forward },
    Side { own: @edited, other: @original, renames: @back },
  )
}

// Returns the copy's side once the export's renames have been made, so that none is left.
pub fn Side.after_renames(edited: Directory, after_renames: Directory) -> Side {
  Side { own: edited, other: after_renames, renames: no_renames }
}

// Returns the same entry in the other file.
pub fn Side.version_of(self, entry: Entry) -> read Entry? {
  from self

  claim (result is none) == @is_missing(entry)
  claim if result is some(found) { @other.entries.has(found) and @matches(entry, found) }

  if not @renames.changes(entry.name) { return @other.find(entry.name.key) }
  @other.find(@renames.renamed_key(entry.name.key))
}

pub spec fn Side.matches(self, entry: Entry, other: Entry) -> Bool {
  other.name.key == @renames.new_key(entry.name.key)
}

pub spec fn Side.is_missing(self, entry: Entry) -> Bool {
  every other in @other.entries { not @matches(entry, other) }
}

// Says for each entry whether the other file lacks it.
fn Side.missing(self) -> List<Bool> {
  claim result.size == @own.entries.size
  claim every i in 0..result.size { result[i] == @is_missing(@own.entries[i]) }

  if @renames.list.is_empty() { return @own.missing_from(@other) }  // This needs no searching.
  @own.entries.map(entry => @version_of(entry) is none)
}

// Returns the keys that the entries which the other file lacks would have there.
fn Side.missing_keys(self) -> Set<List<u8>> {
  claim every key: List<u8> {
    result.has(key) == any entry in @own.entries {
      @is_missing(entry) and @renames.new_key(entry.name.key) == key
    }
  }

  var keys = Set<List<u8>>()
  is_missing = @missing()
  for i, entry in @own.entries {
    if is_missing[i] { keys.add(@renames.renamed_key(entry.name.key)) }
  }

  keys
}

// Returns the entries that the other file lacks, and those that need a rename of their own.
pub fn Side.missing_or_renamed(self) -> List<read Entry> {
  claim are_missing_or_renamed(result, self)

  var found = List<read Entry>()
  is_missing = @missing()
  for i, entry in @own.entries {
    if is_missing[i] or @renames.find(entry.name) is not none { found.push(entry) }
  }

  found
}

pub spec fn are_missing_or_renamed(found: [read Entry], side: Side) -> Bool {
  (every entry in found {
    side.own.entries.has(entry) and side.is_missing_or_renamed(entry)
  })
    and (every entry in side.own.entries {
      not side.is_missing_or_renamed(entry) or any other in found { other == entry }
    })
    and (every j in 0..found.size {
      every i in 0..j { found[i].name.key.less(found[j].name.key) }
    })
}

pub spec fn Side.is_missing_or_renamed(self, entry: Entry) -> Bool {
  @is_missing(entry) or @renames.has(entry.name)
}
