// The terms and the lemmas that numbering.stet's claims need.

part of numbering

spec fn are_digits(text: [u8]) -> Bool {
  every byte in text { '0' <= byte <= '9' }
}

// Each stem has the name of a revision that no other is numbered above.
spec fn are_highest(by_stem: Map<Text, Text>, revisions: [Revision]) -> Bool {
  (every stem, name in by_stem {
    stem.bytes == stem_of(name)
      and digits_of(name).size > 0
      and (any revision in revisions { revision.name == name })
      and every revision in revisions { not is_numbered_above(revision.name, name) }
  })
    and every revision in revisions {
      digits_of(revision.name).size == 0
        or any stem, _ in by_stem { stem.bytes == stem_of(revision.name) }
    }
}

proof fn zeros_add_nothing(text: [u8], count: Int) {
  require 0 <= count <= text.size, every at in 0..count { text[at] == '0' }
  claim value_of_digits(text, 10) == value_of_digits(text[count..], 10)
  decreases text.size

  if text.size > 0 {
    zeros_add_nothing(text[..text.size - 1], min(count, text.size - 1))
  }
}

// Runs of digits that are equally long are in the same order as their values.
proof fn sort_by_value(one: [u8], other: [u8]) {
  require one.size == other.size, are_digits(one), are_digits(other)
  claim one.less(other) == (value_of_digits(one, 10) < value_of_digits(other, 10))
  claim (one == other) == (value_of_digits(one, 10) == value_of_digits(other, 10))
  decreases one.size

  if one.size > 0 {
    last = one.size - 1
    sort_by_value(one[..last], other[..last])
    if one[..last] == other[..last] {
      less_past(one, other, last)
    } else {
      less_before(one, other, last)
    }
  }
}

// A test that's up to date by the revisions' places is also up to date by their numbers.
pub proof fn agrees_with_places(dossier: Dossier) {
  require promises.are_in_order(dossier.revisions)
  claim every test: Test {
    if promises.is_up_to_date(dossier, test) { not promises.is_outdated_by_number(dossier, test) }
  }
}
