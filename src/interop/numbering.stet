// Checks the order of revisions against the numbers that their names end with.

part proofs/numbering

import ./dossier { Dossier, Problem, Revision, Test }
import ./promises { digits_of, is_numbered_above, stem_of }

const digits = ascii_set("0123456789")

// A name's *stem* is what comes before its number. Only names with the same stem are compared.
pub fn check_order(revisions: [Revision]) fails Problem {
  claim succeeds == promises.are_in_order(revisions)

  var last_by_stem = Map<Text, Text>()
  for at, revision in revisions {
    invariant promises.are_in_order(revisions[..at])
    invariant are_highest(last_by_stem, revisions[..at])

    name = revision.name
    stem = stem_before_number(name) else continue
    if last_by_stem.get(stem) is some(earlier)
        and is_larger(earlier[stem.size..], name[stem.size..]) {
      fail :revisions_out_of_order(earlier, name)
    }

    last_by_stem[stem] = name
  }
}

// None if the name doesn't end with a number.
fn stem_before_number(name: Text) -> Str? {
  claim (result is none) == (digits_of(name).size == 0)
  claim if result is some(stem) { stem.bytes == stem_of(name) }

  stem = name.trim_end_chars(digits)
  if stem.size == name.size { none } else { stem }
}

// The digits are compared as text, since there may be too many for an Int.
fn is_larger(one: Str, other: Str) -> Bool {
  proved require are_digits(one.bytes), are_digits(other.bytes)
  claim result == (value_of_digits(one.bytes, 10) > value_of_digits(other.bytes, 10))

  width = max(one.size, other.size)
  left = "0".repeat(width - one.size) + one
  right = "0".repeat(width - other.size) + other
  proof zeros_add_nothing(left.bytes, width - one.size)
  proof zeros_add_nothing(right.bytes, width - other.size)
  proof sort_by_value(right.bytes, left.bytes)
  left > right
}
