// A check that no sample measured could be as slow as anything, so it doesn't move ahead.

import checkorder { Check, Plan }
import ./bench { sample, tried }
import ./notation { tree }

test "a check that was never called stays behind the siblings that came before it" {
  checks = [Check.named("c").guarded_by("g"), Check.named("scan").guarded_by("c")]
  samples = [sample([("a", 5.0), ("b", 5.0), ("g", 1.0), ("c", 1.0)], "b g")]
  session = tried(tree("a and b and g and c and scan"), checks, samples)
  expect session.plan == Plan {
    tree: tree("g and c and a and b and scan"),
    cost_before: 5.0,
    cost_after: 2.0,
    is_exact: true,
  }

  expect session.calls[0].join(" ") == "a b g c"
}
