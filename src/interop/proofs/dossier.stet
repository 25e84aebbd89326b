// The term in which dossier.stet's claims on the revisions' names are stated.

part of dossier

spec fn are_names_of(names: Set<Text>, revisions: [Revision]) -> Bool {
  (every revision in revisions { names.has(revision.name) }) and every name in names {
    any revision in revisions { revision.name == name }
  }
}
