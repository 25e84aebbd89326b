// Checks each feature against the group's criteria.

import ./dossier { Dossier, Quorum, Test }
import ./levels { Levels }

pub data Finding {
  is_ready: Bool,      // It meets its quorum, and all that it needs is ready.
  is_essential: Bool,  // It's mandatory, or a mandatory feature needs it, however indirectly.
  quorum: Quorum,
  support: Support,
  unready_needs: List<Text>,
}

// A feature's current tests, and the families that they show working in each role.
pub data Support {
  senders: Set<Text> = Set(),
  receivers: Set<Text> = Set(),
  passes: List<Test> = [],
  failures: List<Test> = [],
}

pub fn Support.meets(self, quorum: Quorum) -> Bool {
  @senders.size >= quorum.senders and @receivers.size >= quorum.receivers
}

fn Support.add(edit self, test: Test, family_of: Map<Text, Text>) {
  match test.outcome {
    :passed => {
      @senders.add(family_of[test.sender])
      @receivers.add(family_of[test.receiver])
      @passes.push(test)
    }
    :failed => @failures.push(test)
  }
}

// A finding for each feature, in the dossier's order.
pub fn findings(
  dossier: Dossier,
  family_of: Map<Text, Text>,
  current: [Test],
) -> Map<Text, Finding> {
  supports = tally(dossier, family_of, current)
  essential = essential_features(dossier)

  var unready = Levels.new()
  for name, support in supports {
    if not support.meets(quorum_for(dossier, essential.is_marked(name))) { unready.mark(name) }
  }

  unready.spread(dossier.links_to_dependents())

  var found = Map<Text, Finding>()
  for name, feature in dossier.features {
    found[name] = Finding {
      is_ready: not unready.is_marked(name),
      is_essential: essential.is_marked(name),
      quorum: quorum_for(dossier, essential.is_marked(name)),
      support: supports[name],
      unready_needs: feature.needs.filter(need => unready.is_marked(need)),
    }
  }

  found
}

fn tally(dossier: Dossier, family_of: Map<Text, Text>, current: [Test]) -> Map<Text, Support> {
  var supports = Map<Text, Support>()
  for name, _ in dossier.features { supports[name] = Support {} }
  for test in current { supports[test.feature].add(test, family_of) }
  supports
}

fn essential_features(dossier: Dossier) -> Levels {
  var essential = Levels.new()
  for name, feature in dossier.features {
    if not feature.is_optional { essential.mark(name) }
  }

  essential.spread(dossier.links_to_needs())
  essential
}

fn quorum_for(dossier: Dossier, is_essential: Bool) -> Quorum {
  if is_essential { dossier.criteria.mandatory } else { dossier.criteria.optional }
}
