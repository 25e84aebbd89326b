// Checks each feature against the group's criteria.

part proofs/readiness

import ./dossier { Dossier, Quorum, Test }
import ./levels { Levels }
import ./needs
import ./promises

pub data Finding {
  is_ready: Bool,      // It meets its quorum, and all that it needs is ready.
  is_essential: Bool,  // It's mandatory, or a mandatory feature needs it, however indirectly.
  quorum: Quorum,
  support: Support,
  unready_needs: List<Text>,  // Each once, in the order first written, and never itself.
}

// A feature's current tests, and the families that they show working in each role.
pub data Support {
  senders: Set<Text> = Set(),
  receivers: Set<Text> = Set(),
  passes: List<Test> = [],
  failures: List<Test> = [],
}

pub fn Support.meets(self, quorum: Quorum) -> Bool {
  @senders.size >= quorum.senders and @receivers.size >= quorum.receivers
}

fn Support.add(edit self, test: Test, family_of: Map<Text, Text>) {
  match test.outcome {
    :passed => {
      @senders.add(family_of[test.sender])
      @receivers.add(family_of[test.receiver])
      @passes.push(test)
    }
    :failed => @failures.push(test)
  }
}

// A finding for each feature, in the dossier's order.
pub fn findings(
  dossier: Dossier,
  family_of: Map<Text, Text>,
  current: [Test],
) -> Map<Text, Finding> {
  claim every name, finding in result {
    promises.is_earned(finding.support, name, current, family_of)
  }

  claim every test in current {
    result.has(test.feature)
      and if test.outcome == :passed {
        promises.is_credited(result[test.feature].support, test, family_of)
      } else {
        result[test.feature].support.failures.has(test)
      }
  }

  claim promises.is_ready_only_with_quorum(dossier, result)
  claim promises.is_unready_only_for_cause(dossier, result)
  claim promises.states_criteria(dossier, result)
  claim promises.states_waits(dossier, result)
  claim finds_essentials(dossier, result)

  supports = tally(dossier, family_of, current)
  essential = essential_features(dossier)
  unready = unready_features(dossier, supports, essential)

  var found = Map<Text, Finding>()
  for name, feature in dossier.features {
    invariant every done, _ in dossier.features { _rest.has(done) or found.has(done) }
    invariant every done, finding in found {
      finding.is_ready == not unready.is_marked(done)
        and finding.is_essential == essential.is_marked(done)
        and finding.quorum == quorum_for(dossier, essential.is_marked(done))
        and dossier.features.has(done)
        and supports.has(done)
        and identical(finding.support, supports[done])
        and are_awaited(finding.unready_needs, done, dossier.features[done].needs, unready)
    }

    found[name] = Finding {
      is_ready: not unready.is_marked(name),
      is_essential: essential.is_marked(name),
      quorum: quorum_for(dossier, essential.is_marked(name)),
      support: supports[name],
      unready_needs: awaited(name, feature.needs, unready),
    }
  }

  prove every name, support in supports {
    found.has(name)
      and promises.has_quorum(dossier, name, found[name].support)
        == support.meets(quorum_for(dossier, essential.is_marked(name)))
  }

  found
}

fn awaited(feature: Text, listed: [Text], unready: Levels) -> List<Text> {
  claim are_awaited(result, feature, listed, unready)

  Set.of(listed.filter(need => need != feature and unready.is_marked(need))).keys()
}

fn tally(dossier: Dossier, family_of: Map<Text, Text>, current: [Test]) -> Map<Text, Support> {
  claim every name, support in result { promises.is_earned(support, name, current, family_of) }
  claim every name: Text { result.has(name) == dossier.features.has(name) }
  claim every test in current { is_tallied(result, test, family_of) }

  var supports = Map<Text, Support>()
  for name, _ in dossier.features { supports[name] = Support {} }
  for at, test in current {
    invariant every done in current[..at] { is_tallied(supports, done, family_of) }

    supports[test.feature].add(test, family_of)
  }

  supports
}

fn essential_features(dossier: Dossier) -> Levels {
  claim every name, feature in dossier.features { feature.is_optional or result.is_marked(name) }
  claim every name, feature in dossier.features {
    every need in feature.needs {
      if result.is_marked(name) { result.is_marked(need) }
    }
  }

  claim every name: Text {
    result.is_marked(name) == promises.is_essential(dossier, name)
  }

  var essential = Levels.new()
  for name, feature in dossier.features {
    invariant every marked: Text {
      if essential.is_marked(marked) {
        dossier.features.has(marked) and not dossier.features[marked].is_optional
      }
    }

    if not feature.is_optional { essential.mark(name) }
  }

  needs.spread_to_needs(edit essential, dossier)
  prove every name: Text {
    if promises.is_essential(dossier, name) { essential.is_marked(name) }
  } by {
    reaches_essential(dossier, essential, name)
  }

  essential
}

fn unready_features(dossier: Dossier, supports: Map<Text, Support>, essential: Levels) -> Levels {
  claim every name, support in supports {
    result.is_marked(name) or support.meets(quorum_for(dossier, essential.is_marked(name)))
  }

  claim every name, feature in dossier.features {
    every need in feature.needs {
      if result.is_marked(need) { result.is_marked(name) }
    }
  }

  claim every name: Text {
    if result.is_marked(name) {
      any other, support in supports {
        promises.depends_on(dossier, name, other)
          and not support.meets(quorum_for(dossier, essential.is_marked(other)))
      }
    }
  }

  var unready = Levels.new()
  for name, support in supports {
    invariant every marked: Text {
      if unready.is_marked(marked) {
        supports.has(marked)
          and not supports[marked].meets(quorum_for(dossier, essential.is_marked(marked)))
      }
    }

    if not support.meets(quorum_for(dossier, essential.is_marked(name))) { unready.mark(name) }
  }

  needs.spread_to_dependents(edit unready, dossier)
  unready
}

fn quorum_for(dossier: Dossier, is_essential: Bool) -> Quorum {
  if is_essential { dossier.criteria.mandatory } else { dossier.criteria.optional }
}
