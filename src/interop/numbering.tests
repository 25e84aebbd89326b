import ./interop { review }
import ./samples { refusal_of, sample }

fn with_revisions(names: [Text]) -> Dossier {
  Dossier { ..sample(), revisions: names.map(name => Revision { name }) }
}

fn out_of_order(earlier: Str, later: Str) -> Text {
  "revision \"{earlier}\" is listed before \"{later}\", but the oldest has to be first"
}

test "revisions that are listed newest first get no verdict" {
  expect review(with_revisions(["02", "01", "00"])) fails :revisions_out_of_order("02", "01")
}

test "a revision can't follow one of the same name with a larger number, however long" {
  expect refusal_of(with_revisions(["10", "9"])) == out_of_order("10", "9")
  expect refusal_of(with_revisions(["draft-10", "interim", "draft-9"]))
    == out_of_order("draft-10", "draft-9")

  larger = "1" + "0".repeat(30)
  smaller = "9".repeat(30)
  expect refusal_of(with_revisions([larger, smaller])) == out_of_order(larger, smaller)
}

test "a name with no number, or with other digits than 0 to 9, is taken at its word" {
  (first, last) = each(("v2", "v"), ("v", "v0"), ("2a", "1a"), ("2.0", "1.0"), ("v٢", "v١"))
  expect refusal_of(with_revisions([first, last])) == "accepted"
}

test "the last revision is reviewed if its number is no smaller, or the names differ otherwise" {
  (first, last) = each(
    (Text("9"), Text("10")),
    ("smith-03", "ietf-00"),
    ("beta", "alpha"),
    ("1", "01"),
    ("01", "1"),
    ("9".repeat(30), "1" + "0".repeat(30)),
  )

  expect review(with_revisions([first, last])).revision == last
}

type Stem = bare | draft | dotted
data NumberedName { stem: Stem, zeros: Bool, number: u8 }

fn NumberedName.spelled(self) -> Text {
  ["", "é-", "1."][Int(@stem)] + @number.zero_pad(if @zeros { 4 } else { 1 })
}

test "a refusal names two revisions that are out of order" (drawn: List<NumberedName>) {
  listed = Set.of(drawn).keys()
  var messages = List<Text>()
  for at, later in listed {
    for first in listed[..at].filter(it => it.stem == later.stem and it.number > later.number) {
      messages.push(out_of_order(first.spelled(), later.spelled()))
    }
  }

  message = refusal_of(with_revisions(["start"] + listed.map(name => name.spelled())))
  expect if messages.is_empty() { message == "accepted" } else { messages.has(message) }
}
