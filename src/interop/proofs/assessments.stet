// A lemma that joins the claims on the evidence to those on the findings.

part of assessments

pub proof fn Assessment.rests_on_evidence(self, dossier: Dossier) {
  require promises.states_criteria(dossier, @findings)
  require promises.is_ready_only_with_quorum(dossier, @findings)
  require every test in @evidence.current { promises.may_count(dossier, @families, test) }
  require every name, finding in @findings {
    promises.is_earned(finding.support, name, @evidence.current, @families)
  }

  claim promises.credits_only_what_counts(dossier, @families, @findings)
  claim promises.credits_only_active(dossier, @findings)

  // A quorum is at least one sender, and a sender is only credited for a pass that counts.
  claim every name, finding in @findings {
    if finding.is_ready { promises.has_worked(dossier, @families, name) }
  } by {
    prove finding.support.senders.has(finding.support.senders.key_at(0))
  }
}
