// These tests run the real main on a simulated machine.

import server/scenarios { CommandResult, run_command }

const relay: Str = embed "../examples/relay.json"
const relay_report: Str = embed "../examples/relay.txt"
const readme: Str = embed "../README.md"

// One mandatory feature, f, which has passed at revision 00 from each of these senders to its
// receiver. The implementations are a and b.
fn small_draft(
  passes: [(Str, Str)],
  revisions: [Str] = [`{"name": "00"}`],
  criteria: Str = `{}`,
) -> Text {
  tests = passes.map(((sender, receiver)) => """
    \{"feature": "f", "sender": "{sender}", "receiver": "{receiver}",
      "revision": "00", "outcome": "passed"}
    """)

  """
    \{"draft": "d", "revisions": [{revisions.join(", ")}], "features": \{"f": \{}},
      "implementations": \{"a": \{}, "b": \{}}, "criteria": {criteria},
      "tests": [{tests.join(", ")}]}
    """
}

const each_way = [("a", "b"), ("b", "a")]

// A draft whose one test meets its criteria.
const small = small_draft([("a", "b")], criteria: `{"mandatory": {"senders": 1, "receivers": 1}}`)

fn with_tool(scene: fn()) {
  scenarios.run(main, autostart: false, files: [("relay.json", relay)], scene)
}

test "an unready draft exits with 1" with scenarios {
  with_tool(() => {
    expect run_command("relay.json") == CommandResult { exit_code: 1, stdout: relay_report }
  })
}

fn readme_between(start: Str, end: Str) -> Text {
  (_, rest) = readme.cut_text(start)
  (inside, _) = (rest else panic("the README has an example")).cut_text(end)
  inside
}

test "the README's example prints the report that it shows" with scenarios {
  with_tool(() => {
    expect run_command("-", input: readme_between("<<'END'\n", "END\n"))
      == CommandResult { exit_code: 1, stdout: readme_between("```text\n", "```") }
  })
}

test "a ready draft exits with 0" with scenarios {
  report = """
    d, revision 00: ready

    Features
      name  held to    senders  receivers  verdict
      f     mandatory  1/1 a    1/1 b      ready

    """

  with_tool(() => {
    expect run_command("-", input: small) == CommandResult { stdout: report }
  })
}

test "a report says when a cut isn't enough, and which role would still be short" with scenarios {
  hopeless = small
    .replace(`"f": {}`, `"f": {}, "g": {"optional": true}`)
    .replace(`"senders": 1`, `"senders": 3`)
    .replace(`"b": {}`, `"b": {"cannot_send": ["f", "g"], "cannot_receive": ["g"]}`)
  report = """
    d, revision 00: unready

    Features
      name  held to    senders  receivers  verdict
      f     mandatory  1/3 a    1/1 b      unready
      g     optional   0/2      0/2        unready

    These optional features could be cut together, but that wouldn't leave a ready draft
      g

    Gaps that these implementations can't close
      f  would still lack 2 senders and 0 receivers
      g  would still lack 2 senders and 2 receivers

    """

  with_tool(() => {
    expect run_command("-", input: hopeless) == CommandResult { exit_code: 1, stdout: report }
  })
}

test "--json prints the library's report" with scenarios {
  with_tool(() => {
    printed = run_command("--json relay.json")
    expect printed.exit_code == 1
    expect json.decode<Report>(printed.stdout) == interop.review(Dossier.from_json(relay))
  })
}

test "a dossier that can't be reviewed exits with 2, and prints no report" with scenarios {
  with_tool(() => {
    expect run_command("x")
      == CommandResult { exit_code: 2, stderr: "interop: \"x\": no such file or folder\n" }
    expect run_command("-", input: small.replace(`"sender": "a"`, `"sender": "z"`))
      == CommandResult {
        exit_code: 2,
        stderr: "interop: test 1 names an unknown implementation, \"z\"\n",
      }

    expect run_command("").exit_code == 2
  })
}

test "a name can't forge a line of the report or control the terminal" with scenarios {
  forged = small.replace(each(`"d"`, `"00"`, `"f"`, `"a"`), `"x\nready\u001b[2J"`)
  with_tool(() => {
    printed = run_command("-", input: forged).stdout
    expect printed.lines().size == 5 and not printed.bytes.has(0x1b)
  })
}

test "a damaged dossier is reviewed or refused, and never panics" (position: u16, new_byte: u8?) {
  var source = each(Text(relay), relay_with(relay_event)).into_bytes()
  index = Int(position) % source.size
  if new_byte is some(byte) { source[index] = byte } else { source.truncate(index) }
  report = interop.review(Dossier.from_json(source)) catch interop.Problem(_) { return }
  expect layout.text(report).contains("Features")
}

fn relay_with(event: Str) -> Text {
  relay.replace(`"tests": [`, `"event": ` + event + `, "tests": [`)
}

const relay_event = `{"tests_per_meeting": 2, "rounds": [`
  + `{"name": "am", "present": ["cedar", "birch", "ash-go"]},`
  + `{"name": "pm", "present": ["ash", "birch"]}]}`

test "a faulty event is refused, with a message that names the fault" with scenarios {
  faults = [
    (": 2", ": 0", "event.tests_per_meeting: must be at least 1"),
    (`"tests_per_meeting": 2,`, "", "event.tests_per_meeting: is needed"),
    (`"pm"`, `"am"`, `round "am" is listed twice`),
    (`["ash", "birch"]`, `["brich"]`, `round "pm" names an unknown implementation, "brich"`),
    (`["ash", "birch"]`, `["librelay"]`, `round "pm" names an unknown implementation, "librelay"`),
    (
      "present",
      "presnt",
      "event.rounds[0].presnt: line 22: presnt isn't allowed here. Did you mean present?",
    ),
  ]

  with_tool(() => {
    for (before, after, message) in faults {
      expect run_command("-", input: relay_with(relay_event.replace(before, after)))
        == CommandResult { exit_code: 2, stderr: "interop: {message}\n" }
    }
  })
}

test "an event adds two sections before the pairings, and changes nothing else" with scenarios {
  added = """
    Timetable
      am  1  birch -> ash-go  resumption   one has passed in its role
      am  1  birch -> ash-go  compression  one has passed in its role
      pm  1  ash -> birch     compression  failed last time, so it may need a fix first

    If every booked test passes
      the draft would be ready
      there would be nothing to cut

    Pairings
    """

  with_tool(() => {
    expect run_command("-", input: relay_with(relay_event))
      == CommandResult { exit_code: 1, stdout: relay_report.replace("Pairings", added) }
  })
}

test "an event adds one field to the JSON, which isn't there otherwise" with scenarios {
  added = `,"event":{"rounds":[{"name":"am","meetings":[{"tests":[`
    + `{"feature":"resumption","sender":"birch","receiver":"ash-go","prospect":"one_has_passed"},`
    + `{"feature":"compression","sender":"birch","receiver":"ash-go","prospect":"one_has_passed"}`
    + `]}]},{"name":"pm","meetings":[{"tests":[`
    + `{"feature":"compression","sender":"ash","receiver":"birch","prospect":"failed_before"}]}]}],`
    + `"forecast":{"is_ready":true,"shortfalls":[],"cut":{"features":[],"leaves_ready":true}}}}`

  with_tool(() => {
    plain = run_command("--json relay.json").stdout
    expect not plain.contains("event")
    expect run_command("--json -", input: relay_with(relay_event)) == CommandResult {
      exit_code: 1,
      stdout: json.pretty(plain.trim().trim_suffix("}") + added) + "\n",
    }
  })
}

test "a name can't forge a line of the timetable or the forecast" with scenarios {
  source = relay_with(relay_event.replace(": 2", ": 1"))
  forged = source.replace(each(`"am"`, `"birch"`, `"compression"`), `"x\nready\u001b[2J"`)
  with_tool(() => {
    printed = run_command("-", input: forged).stdout
    expect printed.lines().size == run_command("-", input: source).stdout.lines().size
    expect not printed.bytes.has(0x1b)
  })
}

fn relay_with_cedar(withdrawn: Str) -> Text {
  relay.replace(`"cedar": {`, `"cedar": {"withdrawn": ` + withdrawn + ", ")
}

test "an implementation that says it isn't withdrawn changes nothing" with scenarios {
  with_tool(() => {
    expect run_command("-", input: relay_with_cedar("false"))
      == CommandResult { exit_code: 1, stdout: relay_report }
    expect run_command("--json -", input: relay_with_cedar("false"))
      == run_command("--json relay.json")
  })
}

test "only an implementation can be withdrawn, and only by true or false" with scenarios {
  faults = [
    (relay_with_cedar(`"yes"`), "implementations.cedar.withdrawn: must be true or false"),
    (relay_with_cedar("1"), "implementations.cedar.withdrawn: must be true or false"),
    (relay_with_cedar("null"), "implementations.cedar.withdrawn: is null"),
    (
      relay.replace(`"librelay": {}`, `"librelay": {"withdrawn": true}`),
      "codebases.librelay.withdrawn: line 15: the name at column 30 isn't allowed here",
    ),
  ]

  with_tool(() => {
    for (source, message) in faults {
      expect run_command("-", input: source)
        == CommandResult { exit_code: 2, stderr: "interop: {message}\n" }
    }
  })
}

test "a withdrawn implementation is only named in the discarded tests" with scenarios {
  report = """
    draft-example-relay, revision 02: unready

    Features
      name         held to    senders         receivers       verdict
      handshake    mandatory  2/2 ash, birch  2/2 birch, ash  ready
      streams      mandatory  0/2             0/2             unready
      resumption   optional   1/2 ash         1/2 birch       unready
      early-data   optional   2/2 ash, birch  2/2 birch, ash  unready, waits for resumption
      compression  optional   0/2             0/2             unready, waits for streams

    These optional features could be cut together, but that wouldn't leave a ready draft
      resumption
      early-data
      compression

    Pairings to test next
      birch -> ash     streams      neither has passed in its role
      birch -> ash     resumption   passed on an older revision
      ash -> birch     streams      neither has passed in its role
      birch -> ash-go  compression  one has passed in its role
      ash-go -> birch  compression  neither has passed in its role

    Counted as one implementation
      ash, ash-go, librelay

    Current failures
      compression  ash -> birch  failed at 02

    Discarded tests
      #3  resumption   birch -> ash     passed at 00  the feature has changed since
      #4  streams      ash-go -> cedar  passed at 01  one of the two has been withdrawn
      #5  streams      cedar -> birch   passed at 01  one of the two has been withdrawn
      #9  compression  ash -> ash-go    passed at 02  the two aren't independent

    """

  with_tool(() => {
    expect run_command("-", input: relay_with_cedar("true"))
      == CommandResult { exit_code: 1, stdout: report }
    expect run_command("--json -", input: relay_with_cedar("true")).stdout
        .count(`"reason": "withdrawn"`)
      == 2
  })
}

test "revisions that are listed newest first are refused" with scenarios {
  older = `{"name": "00"}`
  newer = `{"name": "01", "changes": ["f"]}`
  with_tool(() => {
    expect run_command(each("-", "--json -"), input: small_draft(each_way, [newer, older]))
      == CommandResult {
        exit_code: 2,
        stderr: `interop: revision "01" is listed before "00", but the oldest has to be first`
          + "\n",
      }

    printed = run_command("--json -", input: small_draft(each_way, [older, newer]))
    expect printed.exit_code == 1 and printed.stdout.count(`"reason": "outdated"`) == 2
  })
}

test "a refusal counts tests from 1, but a path counts from 0" with scenarios {
  sound = small_draft(each_way, [`{"name": "00"}`, `{"name": "01"}`])
  misordered = small_draft(each_way, [`{"name": "01"}`, `{"name": "00"}`])

  // The revisions' order is only named if there's no other fault.
  unlisted = each(sound, misordered).replace(`"receiver": "a"`, `"receiver": "z"`)
  with_tool(() => {
    expect run_command("-", input: unlisted) == CommandResult {
      exit_code: 2,
      stderr: "interop: test 2 names an unknown implementation, \"z\"\n",
    }

    expect run_command("-", input: sound.replace(`"passed"}]`, `"Passed"}]`)) == CommandResult {
      exit_code: 2,
      stderr: "interop: tests[1].outcome: must be passed or failed\n",
    }
  })
}
