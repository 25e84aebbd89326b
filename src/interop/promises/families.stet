// Which implementations count as one.

part of promises

pub spec fn has_true_families(dossier: Dossier, report: Report) -> Bool {
  joins_ancestors(dossier, report.families)
    and counts_relatives_as_one(dossier, report.families)
    and joins_only_relatives(dossier, report.families)
}

// Every active implementation has a family, which is also that of all that it descends from, except
// what's withdrawn.
pub spec fn joins_ancestors(dossier: Dossier, families: Map<Text, Text>) -> Bool {
  opaque
  every name, _ in dossier.implementations {
    every ancestor: Text {
      if is_active(dossier, name) and descends_from(dossier, name, ancestor) {
        is_withdrawn(dossier, ancestor) or same_family(families, name, ancestor)
      }
    }
  }
}

// The spec's rule: active implementations that share a code ancestor count as one, even if that
// ancestor is withdrawn.
pub spec fn counts_relatives_as_one(dossier: Dossier, families: Map<Text, Text>) -> Bool {
  opaque
  every one, _ in dossier.implementations {
    every other, _ in dossier.implementations {
      every ancestor: Text {
        if are_active(dossier, one, other)
            and descends_from(dossier, one, ancestor)
            and descends_from(dossier, other, ancestor) {
          same_family(families, one, other)
        }
      }
    }
  }
}

// Two implementations are only in one family if that rule leaves no way to keep them apart.
pub spec fn joins_only_relatives(dossier: Dossier, families: Map<Text, Text>) -> Bool {
  opaque
  every grouping: Map<Text, Text> {
    every one, _ in dossier.implementations {
      every other, _ in dossier.implementations {
        if counts_relatives_as_one(dossier, grouping) and same_family(families, one, other) {
          same_family(grouping, one, other)
        }
      }
    }
  }
}

// Both have a family, and they aren't the same one.
pub spec fn are_independent(families: Map<Text, Text>, one: Text, other: Text) -> Bool {
  families.has(one) and families.has(other) and families[one] != families[other]
}

pub spec fn same_family(families: Map<Text, Text>, one: Text, other: Text) -> Bool {
  families.has(one) and families.get(one) == families.get(other)
}

// The dossier lists `parent` among the ancestors of this implementation or codebase.
pub spec fn is_child(dossier: Dossier, child: Text, parent: Text) -> Bool {
  dossier.implementations.has(child) and dossier.implementations[child].ancestors.has(parent)
    or dossier.codebases.has(child) and dossier.codebases[child].ancestors.has(parent)
}

// It's that ancestor or its code came from there, however indirectly.
pub spec fn descends_from(dossier: Dossier, name: Text, ancestor: Text) -> Bool {
  opaque
  any steps: Steps { descends_within(dossier, name, ancestor, steps.count) }
}

pub spec fn descends_within(dossier: Dossier, name: Text, ancestor: Text, steps: Int) -> Bool {
  decreases max(steps, 0)

  name == ancestor
    or steps > 0 and any child: Text {
      is_child(dossier, child, ancestor) and descends_within(dossier, name, child, steps - 1)
    }
}
