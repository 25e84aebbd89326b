// Decides which features an event's time goes to first.

import ./dossier { Dossier }
import ./gaps { Shortfall }
import ./levels { Levels }
import ./needs
import ./promises
import ./readiness { Finding }

// Highest first. An essential feature keeps its rank even if it's out of reach.
pub type Rank = essential | within_reach | out_of_reach

// `shortfalls` are the plan's, so who attends and what's booked make no difference.
pub fn by_feature(
  dossier: Dossier,
  findings: Map<Text, Finding>,
  shortfalls: [Shortfall],
) -> Map<Text, Rank> {
  proved require promises.states_criteria(dossier, findings)
  claim every name, _ in findings {
    result.has(name) and Int(result[name]) == promises.rank_of(dossier, shortfalls, name)
  }

  lost = out_of_reach(dossier, shortfalls)
  var found = Map<Text, Rank>()
  for name, finding in findings {
    found[name] = rank_for(finding.is_essential, lost.is_marked(name))
  }

  found
}

table rank_for(is_essential: Bool, is_out_of_reach: Bool) -> Rank {
  true  | _     => :essential
  false | false => :within_reach
  false | true  => :out_of_reach
}

fn out_of_reach(dossier: Dossier, shortfalls: [Shortfall]) -> Levels {
  claim every name: Text {
    result.is_marked(name) == promises.is_out_of_reach(dossier, shortfalls, name)
  }

  var lost = Levels.new()
  lost.raise_all(shortfalls.map(shortfall => shortfall.feature), 1)
  needs.spread_to_dependents(edit lost, dossier)
  prove every name: Text {
    every shortfall in shortfalls {
      if promises.depends_on(dossier, name, shortfall.feature) { lost.is_marked(name) }
    }
  } by {
    needs.dependents_are_higher(dossier, lost, name, shortfall.feature)
  }

  lost
}
