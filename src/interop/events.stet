// Puts together the report's part on an interop event: its bookings, and their forecast.

import ./assessments { Assessment }
import ./dossier { Dossier }
import ./forecasts { Forecast }
import ./plans { Plan }
import ./promises
import ./timetables { BookedRound }

pub data Timetable { rounds: List<BookedRound>, forecast: Forecast }

pub fn timetable_for(dossier: Dossier, assessment: Assessment, plan: Plan) -> Timetable? {
  proved require promises.is_valid(dossier), promises.states_criteria(dossier, assessment.findings)
  claim (result is none) == (dossier.event is none)
  claim if dossier.event is some(event) and result is some(timetable) {
    promises.fits_event(dossier, assessment.families, event, timetable.rounds)
      and promises.books_only_active(dossier, timetable.rounds)
  }

  claim if result is some(timetable) {
    booked = promises.bookings(timetable.rounds)
    promises.respects_ranks(
      dossier, assessment.families, assessment.findings, plan.shortfalls, booked,
    )
  }

  claim if result is some(timetable) and dossier.revisions.last() is some(reviewed) {
    every next: Dossier {
      if promises.adds_passes(dossier, timetable.rounds, reviewed.name, next) {
        promises.is_valid(next) and timetable.forecast == Forecast.of(next)
      }
    }
  }

  event = try dossier.event
  rounds = timetables.draw_up(
    dossier, event, assessment.families, assessment.findings, plan.shortfalls,
    assessment.evidence.newest_results,
  )

  prove forecasts.are_listed(dossier, rounds)
  forecast = Forecast.of(forecasts.with_passes(dossier, rounds))
  Timetable { rounds, forecast }
}
