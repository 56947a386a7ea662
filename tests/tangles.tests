// Groups in which too many checks are linked by guards for every order to be tried.

import checkorder { Check, Condition, reorder }

fn one_group(checks: [Check]) -> Condition {
  :all(checks.map(check => Condition.check(check.name)))
}

// Checks that link their guard to many siblings, and that are best left until last.
fn fields_of(guard: Str, count: Size) -> List<Check> {
  List.filled_by(count, at => Check.estimated("field{at}", 50.0, 0.9).guarded_by(guard))
}

test "a cheap, decisive guard runs before a slow one, however many checks they protect" {
  checks = [
    Check.estimated("parses", 1000.0, 0.99),
    Check.estimated("flagged", 2.0, 0.01),
    Check.estimated("both", 1.0, 0.5).guarded_by("parses").guarded_by("flagged"),
  ] + fields_of("parses", each(9, 10, 200))

  expect reorder(one_group(checks), checks).tree.names()[..3] == ["flagged", "parses", "both"]
}

test "a cheap check doesn't pull its slow guard ahead of a decisive check" {
  checks = [
    Check.estimated("slow", 100.0, 0.5),
    Check.estimated("parses", 3.0, 0.99),
    Check.estimated("both", 0.5, 0.5).guarded_by("slow").guarded_by("parses"),
    Check.estimated("rare", 2.0, 0.01).guarded_by("parses"),
  ] + fields_of("parses", each(8, 9, 56))

  expect reorder(one_group(checks), checks).tree.names()[..2] == ["parses", "rare"]
}
