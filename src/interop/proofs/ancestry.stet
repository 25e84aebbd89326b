// The terms and lemmas that carry ancestry.stet's links through to the spec's rule.

part of ancestry

// It's an active implementation, or one descends from it.
spec fn is_in_use(dossier: Dossier, name: Text) -> Bool {
  any heir, _ in dossier.implementations {
    is_active(dossier, heir) and descends_from(dossier, heir, name)
  }
}

spec fn inherits(dossier: Dossier, child: Text, parent: Text) -> Bool {
  is_child(dossier, child, parent) and is_in_use(dossier, child)
}

spec fn are_kin(dossier: Dossier, one: Text, other: Text) -> Bool {
  inherits(dossier, one, other) or inherits(dossier, other, one)
}

spec fn lead_to_ancestors(dossier: Dossier, links: [Link]) -> Bool {
  (every link in links { is_child(dossier, link.from, link.to) }) and every from: Text {
    every to: Text {
      if is_child(dossier, from, to) { links.has(Link { from, to }) }
    }
  }
}

spec fn has_all_kin(dossier: Dossier, links: [Link]) -> Bool {
  every from: Text {
    every to: Text {
      if are_kin(dossier, from, to) { links.has(Link { from, to }) }
    }
  }
}

proof fn chain_descends(dossier: Dossier, name: Text, ancestor: Text, steps: Steps) {
  require descends_within(dossier, name, ancestor, steps.count)
  claim descends_from(dossier, name, ancestor)
}

proof fn descends_from_itself(dossier: Dossier, name: Text) {
  claim descends_from(dossier, name, name)
}

proof fn extend(dossier: Dossier, name: Text, child: Text, parent: Text) {
  require descends_from(dossier, name, child), is_child(dossier, child, parent)
  claim descends_from(dossier, name, parent)

  prove every steps: Steps {
    if descends_within(dossier, name, child, steps.count) { descends_from(dossier, name, parent) }
  } by {
    chain_descends(dossier, name, parent, Steps { count: max(steps.count, 0) + 1 })
  }
}

// Marks that spread upward from the active implementations reach just what's in use.
proof fn marks_those_in_use(
  dossier: Dossier,
  start: Levels,
  links: [Link],
  marks: Levels,
  name: Text,
) {
  require lead_to_ancestors(dossier, links)
  require every other: Text { start.is_marked(other) == is_active(dossier, other) }
  require every other: Text { marks.of(other) >= start.of(other) }
  require every link in links { marks.of(link.from) <= marks.of(link.to) }
  require comes_from(start, links, name, marks.of(name))
  claim marks.is_marked(name) == is_in_use(dossier, name)

  prove every steps: Steps {
    if marks.is_marked(name) and comes_within(start, links, name, marks.of(name), steps.count) {
      is_in_use(dossier, name)
    }
  } by {
    in_use_within(dossier, start, links, name, marks.of(name), steps.count)
  }

  prove every heir, _ in dossier.implementations {
    if is_active(dossier, heir) and descends_from(dossier, heir, name) { marks.is_marked(name) }
  } by {
    prove every steps: Steps {
      if descends_within(dossier, heir, name, steps.count) { marks.of(heir) <= marks.of(name) }
    } by {
      rises_within(dossier, links, marks, heir, name, steps.count)
    }
  }
}

proof fn in_use_within(
  dossier: Dossier,
  start: Levels,
  links: [Link],
  name: Text,
  level: Int,
  steps: Int,
) {
  require every link in links { is_child(dossier, link.from, link.to) }
  require every other: Text { start.is_marked(other) == is_active(dossier, other) }
  require level > 0, comes_within(start, links, name, level, steps)
  claim is_in_use(dossier, name)
  decreases steps

  prove every link in links {
    if steps > 0 and link.to == name and comes_within(start, links, link.from, level, steps - 1) {
      is_in_use(dossier, name)
    }
  } by {
    in_use_within(dossier, start, links, link.from, level, steps - 1)
    prove every heir: Text {
      if descends_from(dossier, heir, link.from) { descends_from(dossier, heir, name) }
    } by {
      extend(dossier, heir, link.from, name)
    }
  }
}

proof fn rises_within(
  dossier: Dossier,
  links: [Link],
  marks: Levels,
  name: Text,
  ancestor: Text,
  steps: Int,
) {
  require lead_to_ancestors(dossier, links)
  require every link in links { marks.of(link.from) <= marks.of(link.to) }
  require descends_within(dossier, name, ancestor, steps)
  claim marks.of(name) <= marks.of(ancestor)
  decreases steps

  prove every child: Text {
    if steps > 0
        and is_child(dossier, child, ancestor)
        and descends_within(dossier, name, child, steps - 1) {
      marks.of(name) <= marks.of(ancestor)
    }
  } by {
    rises_within(dossier, links, marks, name, child, steps - 1)
  }
}

// An active implementation ends at the same seniority as all that it descends from, each of which
// is listed.
proof fn seniorities_agree(
  dossier: Dossier,
  links: [Link],
  seniority: Levels,
  name: Text,
  ancestor: Text,
) {
  require promises.is_valid(dossier), has_all_kin(dossier, links)
  require every link in links { seniority.of(link.from) <= seniority.of(link.to) }
  require is_active(dossier, name), descends_from(dossier, name, ancestor)
  claim seniority.of(name) == seniority.of(ancestor)
  claim dossier.implementations.has(ancestor) or dossier.codebases.has(ancestor)

  prove every steps: Steps {
    if descends_within(dossier, name, ancestor, steps.count) {
      seniority.of(name) == seniority.of(ancestor)
        and (dossier.implementations.has(ancestor) or dossier.codebases.has(ancestor))
    }
  } by {
    agree_within(dossier, links, seniority, name, ancestor, steps.count)
  }
}

proof fn agree_within(
  dossier: Dossier,
  links: [Link],
  seniority: Levels,
  name: Text,
  ancestor: Text,
  steps: Int,
) {
  require has_all_kin(dossier, links)
  require every link in links { seniority.of(link.from) <= seniority.of(link.to) }
  require is_active(dossier, name), descends_within(dossier, name, ancestor, steps)
  claim seniority.of(name) == seniority.of(ancestor)
  decreases steps

  prove every child: Text {
    if steps > 0
        and is_child(dossier, child, ancestor)
        and descends_within(dossier, name, child, steps - 1) {
      seniority.of(name) == seniority.of(ancestor)
    }
  } by {
    agree_within(dossier, links, seniority, name, child, steps - 1)
  }
}

// Every active implementation that descends from this name is in this group.
spec fn is_within(dossier: Dossier, grouping: Map<Text, Text>, name: Text, group: Text) -> Bool {
  opaque
  every heir, _ in dossier.implementations {
    if is_active(dossier, heir) and descends_from(dossier, heir, name) {
      grouping.get(heir) == group
    }
  }
}

// No grouping that keeps the spec's rule can part the descendants of these two.
spec fn is_tied(dossier: Dossier, one: Text, other: Text) -> Bool {
  opaque
  every grouping: Map<Text, Text> {
    every group: Text {
      if promises.counts_relatives_as_one(dossier, grouping) {
        is_within(dossier, grouping, one, group) == is_within(dossier, grouping, other, group)
      }
    }
  }
}

// If one active descendant of a name is in a group, they all are.
proof fn heirs_agree(
  dossier: Dossier,
  grouping: Map<Text, Text>,
  heir: Text,
  name: Text,
  group: Text,
) {
  require promises.counts_relatives_as_one(dossier, grouping)
  require is_active(dossier, heir), descends_from(dossier, heir, name)
  claim grouping.has(heir)
  claim is_within(dossier, grouping, name, group) == (grouping.get(heir) == group)
}

proof fn parent_is_tied(dossier: Dossier, child: Text, parent: Text) {
  require inherits(dossier, child, parent)
  claim is_tied(dossier, child, parent)

  prove every grouping: Map<Text, Text> {
    every group: Text {
      every heir, _ in dossier.implementations {
        if promises.counts_relatives_as_one(dossier, grouping)
            and is_active(dossier, heir)
            and descends_from(dossier, heir, child) {
          is_within(dossier, grouping, child, group) == is_within(dossier, grouping, parent, group)
        }
      }
    }
  } by {
    // The child's heir is the parent's too, so both go wherever that heir does.
    extend(dossier, heir, child, parent)
    heirs_agree(dossier, grouping, heir, child, group)
    heirs_agree(dossier, grouping, heir, parent, group)
  }
}

// A name is tied to the one whose seniority it took.
proof fn traces_to_root(
  dossier: Dossier,
  start: Levels,
  links: [Link],
  root: Text,
  name: Text,
  seniority: Int,
) {
  require every link in links { are_kin(dossier, link.from, link.to) }
  require every other: Text { start.of(other) != seniority or other == root }
  require comes_from(start, links, name, seniority)
  claim is_tied(dossier, root, name)

  prove every steps: Steps {
    if comes_within(start, links, name, seniority, steps.count) { is_tied(dossier, root, name) }
  } by {
    tied_within(dossier, start, links, root, name, seniority, steps.count)
  }
}

proof fn tied_within(
  dossier: Dossier,
  start: Levels,
  links: [Link],
  root: Text,
  name: Text,
  seniority: Int,
  steps: Int,
) {
  require every link in links { are_kin(dossier, link.from, link.to) }
  require every other: Text { start.of(other) != seniority or other == root }
  require comes_within(start, links, name, seniority, steps)
  claim is_tied(dossier, root, name)
  decreases steps

  prove every link in links {
    if steps > 0
        and link.to == name
        and comes_within(start, links, link.from, seniority, steps - 1) {
      is_tied(dossier, root, name)
    }
  } by {
    tied_within(dossier, start, links, root, link.from, seniority, steps - 1)

    // The link may lead up or down.
    if inherits(dossier, link.from, name) {
      parent_is_tied(dossier, link.from, name)
    } else {
      parent_is_tied(dossier, name, link.from)
    }
  }
}

proof fn stay_apart(dossier: Dossier, family_of: Map<Text, Text>) {
  require every name, _ in dossier.implementations {
    if is_active(dossier, name) {
      family_of.has(name) and is_tied(dossier, family_of[name], name)
    }
  }

  require promises.omits_withdrawn(dossier, family_of)

  claim promises.joins_only_relatives(dossier, family_of)

  prove every grouping: Map<Text, Text> {
    every one, _ in dossier.implementations {
      every other, _ in dossier.implementations {
        if promises.counts_relatives_as_one(dossier, grouping)
            and promises.same_family(family_of, one, other) {
          promises.same_family(grouping, one, other)
        }
      }
    }
  } by {
    // Each is its own heir, so the group that holds one holds the other.
    descends_from_itself(dossier, one)
    descends_from_itself(dossier, other)
    heirs_agree(dossier, grouping, one, one, grouping.get(one) else one)
    heirs_agree(dossier, grouping, other, other, grouping.get(one) else one)
  }
}
