import ./samples { refusal_of }

const valid = """
  \{
    "draft": "d",
    "revisions": [\{"name": "00"}, \{"name": "01", "changes": ["hello"]}],
    "features": \{"hello": \{}, "resume": \{"optional": true, "needs": ["hello"]}},
    "implementations": \{"ash": \{"ancestors": ["lib"]}, "birch": \{}},
    "codebases": \{"lib": \{"ancestors": ["birch"]}},
    "tests": [
      \{"feature": "resume", "sender": "ash", "receiver": "birch", "revision": "00", "outcome": "passed"}
    ],
    "criteria": \{"optional": \{"senders": 1}}
  }
  """

// The message for the valid dossier after one edit to its text.
fn refusal(before: Str, after: Str) -> Text {
  refusal_of(Dossier.from_json(valid.replace(before, after))) catch e { e.text() }
}

test "a dossier is read, with defaults for what it leaves out" {
  dossier = Dossier.from_json(valid)
  dossier.validate()
  expect dossier.features["hello"] == Feature { is_optional: false, needs: [] }
  expect dossier.features["resume"] == Feature { is_optional: true, needs: ["hello"] }
  expect dossier.criteria.mandatory == Quorum { senders: 2, receivers: 2 }
  expect dossier.criteria.optional == Quorum { senders: 1, receivers: 2 }
  expect dossier.criteria.needed_changes_outdate
}

test "a misspelled name is refused wherever it is" {
  expect refusal(`"changes": ["hello"]`, `"changes": ["x"]`)
    == `revision "01" names an unknown feature, "x"`
  expect refusal(`"needs": ["hello"]`, `"needs": ["x"]`)
    == `feature "resume" names an unknown feature, "x"`
  expect refusal(`["lib"]`, `["x"]`) == `implementation "ash" names an unknown ancestor, "x"`
  expect refusal(
    `"birch": {}`,
    each(`"birch": {"cannot_send": ["x"]}`, `"birch": {"cannot_receive": ["x"]}`),
  ) == `implementation "birch" names an unknown feature, "x"`
  expect refusal(`["birch"]`, `["x"]`) == `codebase "lib" names an unknown ancestor, "x"`
  expect refusal(`"feature": "resume"`, `"feature": "x"`) == `test 1 names an unknown feature, "x"`
  expect refusal(`"revision": "00"`, `"revision": "x"`) == `test 1 names an unknown revision, "x"`
  expect refusal(`"sender": "ash"`, `"sender": "x"`)
    == `test 1 names an unknown implementation, "x"`
  expect refusal(`"receiver": "birch"`, `"receiver": "lib"`)
    == `test 1 names an unknown implementation, "lib"`
}

test "a slip in any one word of a dossier that uses every field is refused" {
  full = valid
    .replace(
      `"birch": {}`,
      `"birch": {"cannot_send": ["hello"], "cannot_receive": ["resume"], "withdrawn": true}`,
    )
    .replace(
      `{"optional": {"senders": 1}}`,
      `{"optional": {"senders": 1}, "mandatory": {"receivers": 3}, "needed_changes_outdate": true}`,
    )
    .replace(
      `"draft": "d",`,
      `"draft": "d", "event": {"tests_per_meeting": 1, "rounds": [{"name": "am", "present": ["ash"]}]},`,
    )
  expect Dossier.from_json(full).validate() succeeds

  // Every other part is inside quotes.
  parts = full.split('"').map(part => Text(part))
  var accepted = List<Text>()
  for at in 1..parts.size by 2 {
    var damaged = copy parts
    damaged[at].add("x")
    Dossier.from_json(damaged.join(`"`)).validate() catch _ { continue }
    accepted.push(parts[at])
  }

  // Nothing refers to the name of the draft, the round or this revision, so they can be anything.
  expect accepted == ["d", "am", "01"]
}

test "a list that's given twice, or as null, isn't taken to be empty" {
  expect refusal(`["lib"]`, `["lib"], "ancestors": []`)
    == "implementations.ash.ancestors: appears twice"
  expect refusal(`["lib"]`, "null") == "implementations.ash.ancestors: is null"
}

test "a name can't stand for two things" {
  expect refusal(`"01"`, `"00"`) == `revision "00" is listed twice`
  expect refusal(`"lib"`, `"ash"`) == `"ash" is both an implementation and a codebase`
  expect refusal(`"birch": {}`, `"ash": {}`) == "implementations.ash: appears twice"
}

test "a misspelled field or a quorum of nobody is refused" {
  expect refusal(`"ancestors": ["lib"]`, `"ancestor": ["lib"]`)
    == "implementations.ash.ancestor: line 5: ancestor isn't allowed here. Did you mean ancestors?"
  expect refusal(`"senders": 1`, `"senders": 0`) == "criteria.optional.senders: must be at least 1"
}

test "an empty draft is refused, since it would be ready with no evidence" {
  dossier = Dossier.from_json(valid)
  expect Dossier { ..dossier, revisions: [] }.validate() fails :no_revisions
  expect Dossier { ..dossier, features: Map() }.validate() fails :no_features
}

test "broken JSON is refused with its position" {
  expect refusal(`"draft": "d",`, `"draft": "d"`)
    == "must be JSON, but has a syntax error at line 3, column 3"
}

fn event_refusal(event: Str) -> Text {
  refusal(`"draft": "d",`, `"draft": "d", "event": ` + event + ",")
}

fn rounds_refusal(rounds: Str) -> Text {
  event_refusal(`{"tests_per_meeting": 1, "rounds": [` + rounds + "]}")
}

test "an event's lists may be empty, and someone may be present twice" {
  expect rounds_refusal(
    each(
      "",
      `{"name": "am", "present": []}`,
      `{"name": "am", "present": ["birch", "ash", "birch"]}`,
    )
  ) == "accepted"
}

test "each of an event's fields is required" {
  expect event_refusal("null") == "event: is null"
  expect event_refusal(`{"rounds": []}`) == "event.tests_per_meeting: is needed"
  expect event_refusal(`{"tests_per_meeting": 1}`) == "event.rounds: is needed"
  expect rounds_refusal(`{"present": []}`) == "event.rounds[0].name: is needed"
  expect rounds_refusal(`{"name": "am"}`) == "event.rounds[0].present: is needed"
}

test "an implementation is only withdrawn if it says so" {
  expect not Dossier.from_json(valid).implementations["birch"].is_withdrawn
  choice = each(true, false)
  source = valid.replace(`"birch": {}`, `"birch": {"withdrawn": ` + "{choice}}")
  expect Dossier.from_json(source).implementations["birch"].is_withdrawn == choice
}

test "a misspelled name is refused in a withdrawn implementation too" {
  expect refusal(`["lib"]`, `["x"], "withdrawn": true`)
    == `implementation "ash" names an unknown ancestor, "x"`
}
