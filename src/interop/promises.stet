// The rules that a review keeps, in terms of what the chair wrote. They're only for claims, and
// share no code with the review. Each part has one subject, and this file has the terms that
// several of them use.

part promises/validity
part promises/families
part promises/withdrawals
part promises/evidence
part promises/readiness
part promises/cuts
part promises/plans
part promises/timetables
part promises/ranks
part promises/forecasts

import ./dossier { Dossier, Event, Quorum, Revision, Round, Test }
import ./evidence { Discarded }
import ./forecasts { Forecast }
import ./gaps { Shortfall }
import ./interop { Report }
import ./plans { Pairing, Plan }
import ./readiness { Finding, Support }
import ./timetables { BookedRound, Booking, Meeting }

// The length of a chain, which has no limit.
pub spec data Steps { count: Int }

// It's the other feature or needs it, however indirectly.
pub spec fn depends_on(dossier: Dossier, feature: Text, other: Text) -> Bool {
  opaque
  any steps: Steps { depends_within(dossier, feature, other, steps.count) }
}

pub spec fn depends_within(dossier: Dossier, feature: Text, other: Text, steps: Int) -> Bool {
  decreases max(steps, 0)

  feature == other
    or steps > 0 and dossier.features.has(feature) and any need in dossier.features[feature].needs {
      depends_within(dossier, need, other, steps - 1)
    }
}

// They're active implementations of two families, and neither is asked for a role that it lacks.
pub spec fn can_test(
  dossier: Dossier,
  families: Map<Text, Text>,
  feature: Text,
  sender: Text,
  receiver: Text,
) -> Bool {
  are_active(dossier, sender, receiver)
    and not dossier.implementations[sender].cannot_send.has(feature)
    and not dossier.implementations[receiver].cannot_receive.has(feature)
    and are_independent(families, sender, receiver)
}

pub spec type Role = sending | receiving

pub spec fn taker(role: Role, sender: Text, receiver: Text) -> Text {
  if role == :sending { sender } else { receiver }
}

pub spec fn shown_in(finding: Finding, role: Role) -> Set<Text> {
  if role == :sending { finding.support.senders } else { finding.support.receivers }
}
