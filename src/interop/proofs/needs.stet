// The terms in which needs.stet's claims are stated, and lemmas on chains of dependencies. Each
// lemma is an induction on a chain's length.

part of needs

pub spec fn rises_to_dependents(dossier: Dossier, marks: Levels) -> Bool {
  every name, feature in dossier.features {
    every need in feature.needs { marks.of(need) <= marks.of(name) }
  }
}

pub spec fn rises_to_needs(dossier: Dossier, marks: Levels) -> Bool {
  every name, feature in dossier.features {
    every need in feature.needs { marks.of(name) <= marks.of(need) }
  }
}

pub spec fn comes_from_need(dossier: Dossier, start: Levels, name: Text, level: Int) -> Bool {
  any need: Text { depends_on(dossier, name, need) and start.of(need) == level }
}

pub spec fn comes_from_dependent(dossier: Dossier, start: Levels, name: Text, level: Int) -> Bool {
  any dependent: Text {
    depends_on(dossier, dependent, name) and start.of(dependent) == level
  }
}

spec fn needs_directly(dossier: Dossier, feature: Text, need: Text) -> Bool {
  dossier.features.has(feature) and dossier.features[feature].needs.has(need)
}

proof fn chain_depends(dossier: Dossier, feature: Text, other: Text, steps: Steps) {
  require depends_within(dossier, feature, other, steps.count)
  claim depends_on(dossier, feature, other)
}

pub proof fn depends_on_itself(dossier: Dossier, feature: Text) {
  claim depends_on(dossier, feature, feature)

  chain_depends(dossier, feature, feature, Steps { count: 0 })
}

proof fn extend_at_start(dossier: Dossier, feature: Text, need: Text, other: Text) {
  require needs_directly(dossier, feature, need), depends_on(dossier, need, other)
  claim depends_on(dossier, feature, other)

  prove every steps: Steps {
    if depends_within(dossier, need, other, steps.count) { depends_on(dossier, feature, other) }
  } by {
    chain_depends(dossier, feature, other, Steps { count: max(steps.count, 0) + 1 })
  }
}

proof fn extend_at_end(dossier: Dossier, feature: Text, other: Text, need: Text) {
  require depends_on(dossier, feature, other), needs_directly(dossier, other, need)
  claim depends_on(dossier, feature, need)

  prove every steps: Steps {
    if depends_within(dossier, feature, other, steps.count) { depends_on(dossier, feature, need) }
  } by {
    extend_within(dossier, feature, other, need, steps.count)
  }
}

proof fn extend_within(dossier: Dossier, feature: Text, other: Text, need: Text, steps: Int) {
  require depends_within(dossier, feature, other, steps), needs_directly(dossier, other, need)
  claim depends_on(dossier, feature, need)
  decreases steps

  if feature == other {
    depends_on_itself(dossier, need)
    extend_at_start(dossier, feature, need, need)
  } else {
    prove every next in dossier.features[feature].needs {
      if depends_within(dossier, next, other, steps - 1) { depends_on(dossier, feature, need) }
    } by {
      extend_within(dossier, next, other, need, steps - 1)
      extend_at_start(dossier, feature, next, need)
    }
  }
}

// If levels rise along each dependency, they do along every chain.
pub proof fn dependents_are_higher(dossier: Dossier, marks: Levels, feature: Text, other: Text) {
  require rises_to_dependents(dossier, marks), depends_on(dossier, feature, other)
  claim marks.of(other) <= marks.of(feature)

  prove every steps: Steps {
    if depends_within(dossier, feature, other, steps.count) { marks.of(other) <= marks.of(feature) }
  } by {
    ordered_within(dossier, marks, feature, other, steps.count)
  }
}

pub proof fn needs_are_higher(dossier: Dossier, marks: Levels, feature: Text, other: Text) {
  require rises_to_needs(dossier, marks), depends_on(dossier, feature, other)
  claim marks.of(feature) <= marks.of(other)

  prove every steps: Steps {
    if depends_within(dossier, feature, other, steps.count) { marks.of(feature) <= marks.of(other) }
  } by {
    ordered_within(dossier, marks, feature, other, steps.count)
  }
}

proof fn ordered_within(dossier: Dossier, marks: Levels, feature: Text, other: Text, steps: Int) {
  require depends_within(dossier, feature, other, steps)
  claim if rises_to_dependents(dossier, marks) { marks.of(other) <= marks.of(feature) }
  claim if rises_to_needs(dossier, marks) { marks.of(feature) <= marks.of(other) }
  decreases steps

  if feature != other {
    prove every next in dossier.features[feature].needs {
      if depends_within(dossier, next, other, steps - 1) {
        (if rises_to_dependents(dossier, marks) { marks.of(other) <= marks.of(next) })
          and if rises_to_needs(dossier, marks) { marks.of(next) <= marks.of(other) }
      }
    } by {
      ordered_within(dossier, marks, next, other, steps - 1)
    }
  }
}

// A level that came along links came along a chain of dependencies.
proof fn traces_to_need(dossier: Dossier, start: Levels, links: [Link], name: Text, level: Int) {
  require every link in links { needs_directly(dossier, link.to, link.from) }
  require comes_from(start, links, name, level)
  claim comes_from_need(dossier, start, name, level)

  prove every steps: Steps {
    if comes_within(start, links, name, level, steps.count) {
      comes_from_need(dossier, start, name, level)
    }
  } by {
    need_within(dossier, start, links, name, level, steps.count)
  }
}

proof fn need_within(
  dossier: Dossier,
  start: Levels,
  links: [Link],
  name: Text,
  level: Int,
  steps: Int,
) {
  require every link in links { needs_directly(dossier, link.to, link.from) }
  require comes_within(start, links, name, level, steps)
  claim comes_from_need(dossier, start, name, level)
  decreases steps

  depends_on_itself(dossier, name)
  prove every link in links {
    if steps > 0 and link.to == name and comes_within(start, links, link.from, level, steps - 1) {
      comes_from_need(dossier, start, name, level)
    }
  } by {
    need_within(dossier, start, links, link.from, level, steps - 1)
    prove every other: Text {
      if depends_on(dossier, link.from, other) { depends_on(dossier, name, other) }
    } by {
      extend_at_start(dossier, name, link.from, other)
    }
  }
}

proof fn traces_to_dependent(
  dossier: Dossier,
  start: Levels,
  links: [Link],
  name: Text,
  level: Int,
) {
  require every link in links { needs_directly(dossier, link.from, link.to) }
  require comes_from(start, links, name, level)
  claim comes_from_dependent(dossier, start, name, level)

  prove every steps: Steps {
    if comes_within(start, links, name, level, steps.count) {
      comes_from_dependent(dossier, start, name, level)
    }
  } by {
    dependent_within(dossier, start, links, name, level, steps.count)
  }
}

proof fn dependent_within(
  dossier: Dossier,
  start: Levels,
  links: [Link],
  name: Text,
  level: Int,
  steps: Int,
) {
  require every link in links { needs_directly(dossier, link.from, link.to) }
  require comes_within(start, links, name, level, steps)
  claim comes_from_dependent(dossier, start, name, level)
  decreases steps

  depends_on_itself(dossier, name)
  prove every link in links {
    if steps > 0 and link.to == name and comes_within(start, links, link.from, level, steps - 1) {
      comes_from_dependent(dossier, start, name, level)
    }
  } by {
    dependent_within(dossier, start, links, link.from, level, steps - 1)
    prove every other: Text {
      if depends_on(dossier, other, link.from) { depends_on(dossier, other, name) }
    } by {
      extend_at_end(dossier, other, link.from, name)
    }
  }
}
