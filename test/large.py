#!/usr/bin/env python3
"""Runs the built program, $PROGRAM, on dossiers far larger than a working group's."""
import json
import os
import subprocess
import time


def review(
    title,
    features,
    implementations,
    tests,
    codebases=None,
    changes=(),
    criteria=None,
    event=None,
    earlier=(),
):
    dossier = {
        "draft": title,
        "revisions": [{"name": name} for name in [*earlier, "00"]]
        + [{"name": "01", "changes": list(changes)}],
        "features": features,
        "implementations": implementations,
        "codebases": codebases or {},
        "tests": tests,
        "criteria": criteria or {},
    }
    if event:
        dossier["event"] = event
    with open("dossier.json", "w") as file:
        json.dump(dossier, file)

    command = [os.environ["PROGRAM"], "dossier.json"]
    started = time.monotonic()
    text = subprocess.run(command, capture_output=True, text=True, timeout=120)
    print(f"{title}: {time.monotonic() - started:.2f} s")
    data = subprocess.run(command + ["--json"], capture_output=True, text=True, timeout=120)
    assert text.stderr == data.stderr == "", text.stderr + data.stderr

    report = json.loads(data.stdout)
    verdict, exit_code = ("ready", 0) if report["is_ready"] else ("unready", 1)
    assert text.returncode == data.returncode == exit_code
    assert text.stdout.startswith(f"{title}, revision 01: {verdict}\n")
    return report


def passed(feature, sender, receiver):
    return {
        "feature": feature,
        "sender": sender,
        "receiver": receiver,
        "revision": "00",
        "outcome": "passed",
    }


def many_tests():
    features = {f"f{n}": {} for n in range(250)}
    teams = {f"i{n}": {} for n in range(30)}
    tests = [passed(f, a, b) for f in features for a in teams for b in teams]
    report = review("many tests", features, teams, tests)
    assert report["is_ready"]
    assert len(report["discarded"]) == 250 * 30  # Those of an implementation with itself.


def many_gaps():
    features = {f"f{n}": {} for n in range(500)}
    report = review("many gaps", features, {f"i{n}": {} for n in range(100)}, [])
    assert sum(len(pairing["features"]) for pairing in report["plan"]["pairings"]) == 2 * 500
    assert report["plan"]["shortfalls"] == []


def large_quorum():
    teams = {f"i{n}": {} for n in range(200)}
    # Every pair has failed but those of a ring, which is all that the plan should use.
    ring = {(f"i{n}", f"i{(n + 1) % 200}") for n in range(200)}
    pairs = [(a, b) for a in teams for b in teams if (a, b) not in ring]
    tests = [dict(passed("f", a, b), outcome="failed") for a, b in pairs]
    criteria = {"mandatory": {"senders": 201, "receivers": 150}}
    plan = review("large quorum", {"f": {}}, teams, tests, criteria=criteria)["plan"]
    assert {(pairing["sender"], pairing["receiver"]) for pairing in plan["pairings"]} == ring
    assert plan["shortfalls"] == [{"feature": "f", "senders": 1, "receivers": 0}]


def long_chains():
    length = 50_000
    features = {f"f{n}": {"optional": True, "needs": [f"f{n + 1}"]} for n in range(length)}
    features[f"f{length}"] = {"optional": True}
    codebases = {f"c{n}": {"ancestors": [f"c{n + 1}"]} for n in range(length)}
    codebases[f"c{length}"] = {}
    teams = {"a": {"ancestors": ["c0"]}, "b": {"ancestors": [f"c{length}"]}, "c": {}}
    tests = [passed("f0", "a", "c")]
    report = review("long chains", features, teams, tests, codebases, changes=[f"f{length}"])
    assert report["families"]["b"] == "a"
    assert report["discarded"][0]["reason"] == "need_changed"
    assert len(report["cut"]["features"]) == length + 1


def everyone_attends(title, feature_count, team_count, limit):
    """Checks that ten rounds make the draft ready, and returns each round's meetings."""
    features = {f"f{n}": {} for n in range(feature_count)}
    teams = {f"i{n}": {} for n in range(team_count)}
    rounds = [{"name": f"r{n}", "present": list(teams)} for n in range(10)]
    event = {"tests_per_meeting": limit, "rounds": rounds}
    report = review(title, features, teams, [], event=event)
    assert not report["is_ready"] and report["event"]["forecast"]["is_ready"]
    return [booked["meetings"] for booked in report["event"]["rounds"]]


def large_event():
    rounds = everyone_attends("large event", 200, 30, limit=4)
    assert [len(meetings) for meetings in rounds] == [15] * 6 + [10] + [0] * 3
    for meetings in rounds:
        for meeting in meetings:
            tests = [(t["feature"], t["sender"], t["receiver"]) for t in meeting["tests"]]
            (f, a, b), g = tests[0], tests[2][0]
            assert f != g and tests == [(f, a, b), (f, b, a), (g, a, b), (g, b, a)]


def long_meeting():
    rounds = everyone_attends("long meeting", 50_000, 3, limit=1_000_000)
    assert [len(meeting["tests"]) for meetings in rounds for meeting in meetings] == [100_000]


def many_withdrawn():
    # Two teams are forks of the two ends of a long chain of withdrawn ones, and a third isn't.
    length = 50_000
    teams = {f"w{n}": {"withdrawn": True, "ancestors": [f"w{n + 1}"]} for n in range(length)}
    teams[f"w{length}"] = {"withdrawn": True}
    tests = [passed("f", a, b) for name in teams for a, b in [(name, "c"), ("c", name)]]
    teams.update({"a": {"ancestors": ["w0"]}, "b": {"ancestors": [f"w{length}"]}, "c": {}})
    event = {"tests_per_meeting": 2, "rounds": [{"name": "am", "present": list(teams)}]}
    report = review("many withdrawn", {"f": {}}, teams, tests, event=event)
    assert report["families"] == {"a": "a", "b": "a", "c": "c"}
    assert [test["reason"] for test in report["discarded"]] == ["withdrawn"] * len(tests)
    [meeting] = report["event"]["rounds"][0]["meetings"]
    assert [(t["sender"], t["receiver"]) for t in meeting["tests"]] == [("a", "c"), ("c", "a")]
    assert not report["is_ready"] and report["event"]["forecast"]["is_ready"]


def many_revisions():
    numbered = [f"draft-{n}" for n in range(200_000)]
    huge = ["draft-" + "9" * 1_000_000, "draft-1" + "0" * 1_000_000]
    tests = [passed("f", "a", "b"), passed("f", "b", "a")]
    report = review("many revisions", {"f": {}}, {"a": {}, "b": {}}, tests, earlier=numbered + huge)
    assert report["is_ready"]


many_tests()
many_gaps()
large_quorum()
long_chains()
large_event()
long_meeting()
many_withdrawn()
many_revisions()
