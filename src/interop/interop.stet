// Decides whether a protocol draft has enough independent, interoperating implementations to
// advance. Build a Dossier, or read one with `Dossier.from_json`, and pass it to `review`.
//
// Implementations that share a code ancestor are a *family*, and count as one. A feature's *quorum*
// is how many families have to be shown sending it, and how many receiving it. An implementation is
// *active* unless it has been withdrawn.

pub module

import json { Json }
import ./assessments { Assessment }
import ./cuts
import ./dossier as input
import ./events
import ./evidence
import ./forecasts
import ./gaps
import ./numbering
import ./plans
import ./promises
import ./readiness
import ./timetables

// What the chair supplies.
pub type Dossier = input.Dossier
pub type Revision = input.Revision
pub type Feature = input.Feature
pub type Implementation = input.Implementation
pub type Codebase = input.Codebase
pub type Test = input.Test
pub type Outcome = input.Outcome
pub type Criteria = input.Criteria
pub type Quorum = input.Quorum
pub type Count = input.Count
pub type Event = input.Event
pub type Round = input.Round

// Why it may be refused.
pub type Problem = input.Problem
pub type Kind = input.Kind

// The parts of a report.
pub type Finding = readiness.Finding
pub type Support = readiness.Support
pub type Cut = cuts.Cut
pub type Plan = plans.Plan
pub type Pairing = plans.Pairing
pub type Prospect = gaps.Prospect
pub type Shortfall = gaps.Shortfall
pub type Discarded = evidence.Discarded
pub type Reason = evidence.Reason
pub type Timetable = events.Timetable
pub type BookedRound = timetables.BookedRound
pub type Meeting = timetables.Meeting
pub type Booking = timetables.Booking
pub type Forecast = forecasts.Forecast

pub data Report {
  draft: Text,
  revision: Text,
  is_ready: Bool,  // Whether the draft can advance as it stands.
  features: Map<Text, Finding>,
  cut: Cut,
  plan: Plan,
  families: Map<Text, Text>,  // The family of each active implementation and codebase.
  discarded: List<Discarded>,
  event: Timetable? = none,  // Only if the dossier has an event.
}

pub Report is Json

// Reviews the dossier's last revision.
pub fn review(dossier: Dossier) -> Report fails Problem {
  // The numbers are those of the rules in NOTES.md. The files in promises/ define the terms.
  //
  // 1. A misspelled name or a revision out of order is refused, and a sound dossier never is.
  claim succeeds == promises.is_valid(dossier)

  // 2. Relatives count as one, and independent teams are never taken for relatives.
  claim if succeeds { promises.has_true_families(dossier, result) }

  // 3. A withdrawn implementation supports nothing, and is never asked to test.
  claim if succeeds { promises.leaves_out_withdrawn(dossier, result) }

  // 4. A feature is supported by every pass that counts, and never by an outdated one.
  claim if succeeds { promises.has_true_support(dossier, result) }

  // 5. Nothing is ready without its quorum, and nothing is unready without cause.
  claim if succeeds { promises.has_true_verdicts(dossier, result) }

  // 6. A cut leaves a draft that's whole, and takes just the unready features that it can spare.
  claim if succeeds { promises.has_right_cut(dossier, result) }

  // 7. The proposed tests can be run, and would close every gap that can be closed.
  claim if succeeds { promises.has_sufficient_plan(dossier, result) }

  // 8. Nobody is booked twice in a round, in a round that they miss, or for a test they can't run.
  claim if succeeds { promises.has_workable_timetable(dossier, result) }

  // 9. A meeting only spends time on a feature when it can do no more for those of a higher rank.
  claim if succeeds { promises.books_by_rank(dossier, result) }

  // 10. The forecast is that of the dossier with the booked passes added. With the claim for rule
  // 11, this gives `forecast_comes_true`.
  claim if succeeds and result.event is some(timetable) {
    every next: Dossier {
      if promises.adds_passes(dossier, timetable.rounds, result.revision, next) {
        promises.is_valid(next) and timetable.forecast == Forecast.of(next)
      }
    }
  }

  // 11. A booking is never evidence: the report agrees with a forecast that adds no passes.
  claim if succeeds and Forecast.of(dossier) returns forecast {
    promises.bears_out(result, forecast)
  }

  dossier.validate()
  assessment = Assessment.of(dossier)
  proof assessment.rests_on_evidence(dossier)
  proof numbering.agrees_with_places(dossier)

  plan = plans.propose(
    dossier, assessment.families, assessment.findings, assessment.evidence.newest_results,
  )
  timetable = events.timetable_for(dossier, assessment, plan)
  Report {
    draft: dossier.draft,
    revision: dossier.reviewed_revision(),
    is_ready: assessment.is_ready,
    features: assessment.findings,
    cut: assessment.cut,
    plan,
    families: assessment.families,
    discarded: assessment.evidence.discarded,
    event: timetable,
  }
}

// If the booked tests pass and the chair adds them, the next review says what was forecast.
pub proof fn forecast_comes_true(dossier: Dossier, next: Dossier) {
  claim if review(dossier) returns report
      and report.event is some(timetable)
      and promises.adds_passes(dossier, timetable.rounds, report.revision, next)
      and review(next) returns later {
    promises.bears_out(later, timetable.forecast)
  }
}
