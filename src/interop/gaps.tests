import random
import ./generators { with_many_choices }
import ./interop { review }
import ./model

test "the best choice leaves nothing for the sweep that follows it" (seed: u64) {
  var rng = random.new(seed)
  draft = with_many_choices(edit rng)
  report = review(draft)
  possible = candidates(draft, report.families, "f", model.newest_results(draft, "f"))

  var gap = Gap.of(report.features["f"])
  _ = gap.narrow(gap.best_choice(possible).map(position => possible[position]))
  expect gap.narrow(possible).is_empty()
}
