// Decides whether a protocol draft has enough independent, interoperating implementations to
// advance. Build a Dossier, or read one with `Dossier.from_json`, and pass it to `review`.
//
// Implementations that share a code ancestor are a *family*, and count as one. A feature's *quorum*
// is how many families have to be shown sending it, and how many receiving it. An implementation is
// *active* unless it has been withdrawn.

pub module

import json { Json }
import ./assessments { Assessment }
import ./cuts
import ./dossier as input
import ./evidence
import ./forecasts
import ./gaps
import ./numbering
import ./plans
import ./promises
import ./readiness
import ./timetables

// What the chair supplies.
pub type Dossier = input.Dossier
pub type Revision = input.Revision
pub type Feature = input.Feature
pub type Implementation = input.Implementation
pub type Codebase = input.Codebase
pub type Test = input.Test
pub type Outcome = input.Outcome
pub type Criteria = input.Criteria
pub type Quorum = input.Quorum
pub type Count = input.Count
pub type Event = input.Event
pub type Round = input.Round

// Why it may be refused.
pub type Problem = input.Problem
pub type Kind = input.Kind

// The parts of a report.
pub type Finding = readiness.Finding
pub type Support = readiness.Support
pub type Cut = cuts.Cut
pub type Plan = plans.Plan
pub type Pairing = plans.Pairing
pub type Prospect = gaps.Prospect
pub type Shortfall = gaps.Shortfall
pub type Discarded = evidence.Discarded
pub type Reason = evidence.Reason
pub type BookedRound = timetables.BookedRound
pub type Meeting = timetables.Meeting
pub type Booking = timetables.Booking
pub type Forecast = forecasts.Forecast

pub data Report {
  draft: Text,
  revision: Text,
  is_ready: Bool,  // Whether the draft can advance as it stands.
  features: Map<Text, Finding>,
  cut: Cut,
  plan: Plan,
  families: Map<Text, Text>,  // The family of each active implementation and codebase.
  discarded: List<Discarded>,
  event: Timetable? = none,  // Only if the dossier has an event.
}

pub data Timetable { rounds: List<BookedRound>, forecast: Forecast }

pub Report is Json

// Reviews the dossier's last revision.
pub fn review(dossier: Dossier) -> Report fails Problem {
  // A misspelled name or a revision out of order is refused. A dossier with no such fault never is.
  claim succeeds == promises.is_valid(dossier)

  // Relatives count as one, and independent teams are never taken for relatives.
  claim if succeeds { promises.joins_ancestors(dossier, result.families) }
  claim if succeeds { promises.counts_relatives_as_one(dossier, result.families) }
  claim if succeeds { promises.joins_only_relatives(dossier, result.families) }

  // A withdrawn implementation isn't in the families, and a test with one never supports a feature.
  claim if succeeds { promises.omits_withdrawn(dossier, result.families) }
  claim if succeeds {
    every _, finding in result.features {
      every pass in finding.support.passes {
        promises.are_active(dossier, pass.sender, pass.receiver)
      }
    }
  }

  // The chair keeps the record of each such test.
  claim if succeeds {
    every index, test in dossier.tests {
      promises.are_active(dossier, test.sender, test.receiver)
        or promises.is_listed_as_withdrawn(dossier, result.discarded, index)
    }
  }

  // Only passes between two families count. A pass has to be up to date, as does all that its
  // feature needs, and has to be the pair's newest result.
  claim if succeeds {
    every name, finding in result.features {
      promises.is_earned(finding.support, name, dossier.tests, result.families)
        and every test in finding.support.passes {
          promises.may_count(dossier, result.families, test)
        }
    }
  }

  // And every such pass does count.
  claim if succeeds {
    every index, test in dossier.tests {
      if test.outcome == :passed and promises.counts_at(dossier, result.families, index) {
        result.features.has(test.feature)
          and promises.is_credited(result.features[test.feature].support, test, result.families)
      }
    }
  }

  // A failure doesn't block a feature, so the chair has to see each one that counts.
  claim if succeeds {
    every index, test in dossier.tests {
      if test.outcome == :failed and promises.counts_at(dossier, result.families, index) {
        result.features.has(test.feature)
          and result.features[test.feature].support.failures.has(test)
      }
    }
  }

  // Nothing is ready without the quorum that the dossier sets for it, and nothing else holds it up.
  claim if succeeds { promises.states_criteria(dossier, result.features) }
  claim if succeeds { promises.is_unready_only_for_cause(dossier, result.features) }
  claim if succeeds { promises.is_ready_only_with_quorum(dossier, result.features) }
  claim if succeeds { promises.finds_essentials(dossier, result.features) }
  claim if succeeds {
    result.is_ready == every _, finding in result.features { finding.is_ready }
  }

  // A feature is said to wait for each of its unready needs once, and never for itself.
  claim if succeeds { promises.states_waits(dossier, result.features) }

  // A cut leaves a draft that's whole.
  claim if succeeds { promises.is_safe_cut(dossier, result.cut.features) }

  // It's said to leave a ready draft exactly when something remains, and all that remains is ready.
  claim if succeeds {
    result.cut.leaves_ready == promises.leaves_ready(result.features, result.cut.features)
  }

  // Whatever the criteria, a feature never advances unless it has worked as it's now written.
  claim if succeeds and result.is_ready {
    every name, _ in dossier.features { promises.has_worked(dossier, result.families, name) }
  }

  // Nor does it advance on a pass by a pair that has failed at a later revision.
  claim if succeeds {
    every _, finding in result.features {
      every pass in finding.support.passes { not promises.has_failed_since(dossier, pass) }
    }
  }

  // Nor on a pass from before a change, going by the revisions' numbers and not by their places.
  claim if succeeds {
    every _, finding in result.features {
      every pass in finding.support.passes { not promises.is_outdated_by_number(dossier, pass) }
    }
  }

  // And no feature that could advance is offered up.
  claim if succeeds {
    every name in result.cut.features { not result.features[name].is_ready }
  }

  // The cut has every feature that holds the draft up and that it could do without.
  claim if succeeds {
    every name, finding in result.features {
      finding.is_ready or promises.is_essential(dossier, name) or result.cut.features.has(name)
    }
  }

  // Nobody is asked for a test that they can't run, or that wouldn't count.
  claim if succeeds {
    promises.can_be_run(dossier, result.families, result.plan.pairings)
  }

  // If those tests pass, every gap that the active implementations can close is closed.
  claim if succeeds {
    promises.closes_gaps(dossier, result.families, result.features, result.plan)
  }

  // An event gets a timetable that can be kept. Nobody is booked twice in a round, in a round that
  // they miss, or for a test that they can't run or that wouldn't count.
  claim if succeeds { (result.event is none) == (dossier.event is none) }
  claim if succeeds and dossier.event is some(event) and result.event is some(timetable) {
    promises.fits_event(dossier, result.families, event, timetable.rounds)
  }

  // A meeting only spends time on a feature when it can do no more for those of a higher rank.
  claim if succeeds and result.event is some(timetable) {
    booked = promises.bookings(timetable.rounds)
    promises.respects_ranks(
      dossier, result.families, result.features, result.plan.shortfalls, booked,
    )
  }

  // Nobody is asked to test with a team that has given up, in a pairing or at the event.
  claim if succeeds {
    every pairing in result.plan.pairings {
      every _, _ in pairing.features {
        promises.are_active(dossier, pairing.sender, pairing.receiver)
      }
    }
  }

  claim if succeeds and result.event is some(timetable) {
    every round in timetable.rounds {
      every meeting in round.meetings {
        every test in meeting.tests { promises.are_active(dossier, test.sender, test.receiver) }
      }
    }
  }

  // The forecast comes true: see `forecast_comes_true`, which follows from these two.
  claim if succeeds and result.event is some(timetable) {
    every next: Dossier {
      if promises.adds_passes(dossier, timetable.rounds, result.revision, next) {
        promises.is_valid(next) and timetable.forecast == Forecast.of(next)
      }
    }
  }

  claim if succeeds and Forecast.of(dossier) returns forecast {
    forecast.is_ready == result.is_ready
      and forecast.cut == result.cut
      and promises.states_lacks(forecast.shortfalls, result.features)
  }

  dossier.validate()
  assessment = Assessment.of(dossier)
  proof assessment.ready_features_have_worked(dossier)
  proof numbering.agrees_with_places(dossier)

  plan = plans.propose(
    dossier, assessment.families, assessment.findings, assessment.evidence.newest_results,
  )
  timetable = timetable_for(dossier, assessment, plan)
  Report {
    draft: dossier.draft,
    revision: dossier.reviewed_revision(),
    is_ready: assessment.is_ready,
    features: assessment.findings,
    cut: assessment.cut,
    plan,
    families: assessment.families,
    discarded: assessment.evidence.discarded,
    event: timetable,
  }
}

// None if the dossier has no event.
fn timetable_for(dossier: Dossier, assessment: Assessment, plan: Plan) -> Timetable? {
  proved require promises.is_valid(dossier), promises.states_criteria(dossier, assessment.findings)

  event = try dossier.event
  rounds = timetables.draw_up(
    dossier, event, assessment.families, assessment.findings, plan.shortfalls,
    assessment.evidence.newest_results,
  )
  prove forecasts.are_listed(dossier, rounds)
  forecast = Forecast.of(forecasts.with_passes(dossier, rounds))
  Timetable { rounds, forecast }
}

// If the booked tests pass and the chair adds them, the next review says what was forecast.
pub proof fn forecast_comes_true(dossier: Dossier, next: Dossier) {
  claim if review(dossier) returns report
      and report.event is some(timetable)
      and promises.adds_passes(dossier, timetable.rounds, report.revision, next)
      and review(next) returns later {
    timetable.forecast.is_ready == later.is_ready
      and timetable.forecast.cut == later.cut
      and promises.states_lacks(timetable.forecast.shortfalls, later.features)
  }
}
