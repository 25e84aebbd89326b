// Decides whether a protocol draft has enough independent, interoperating implementations to
// advance.

pub module

import ./dossier

pub type Kind = dossier.Kind

pub type Count = dossier.Count

pub type Dossier = dossier.Dossier
pub type Revision = dossier.Revision
pub type Feature = dossier.Feature
pub type Implementation = dossier.Implementation
pub type Codebase = dossier.Codebase
pub type Test = dossier.Test
pub type Outcome = dossier.Outcome
pub type Criteria = dossier.Criteria
pub type Quorum = dossier.Quorum
pub type Problem = dossier.Problem
