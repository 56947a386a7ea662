// On one input, a check gives the same answer each time that it appears.

import checkorder { Check, reorder }
import ./notation { tree }

test "a check stays behind a repeat that passes on its guard's answer" {
  checks = [
    Check.estimated("empty", 1.0, 0.5),
    Check.estimated("urgent", 20.0, 0.5),
    Check.estimated("parse", 2.0, 0.5).guarded_by("empty"),
    Check.estimated("vip", 1.0, 0.5),
  ]

  plan = reorder(tree("(empty and urgent) or (urgent and parse) or vip"), checks)
  expect "{plan.tree}" == "vip or (empty and urgent) or (urgent and parse)"
}
