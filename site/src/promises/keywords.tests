expect of("Point 2: Why the town’s BUS-routes matter") == ["town's", "bus", "routes", "matter"]

test "the forms of a word have one stem" {
  forms = each(
    "fair fairness unfair fairer",
    "safe safety unsafe",
    "economy economic economies economics",
    "bully bullies bullying",
    "family families family's",
    "rebut rebuttal",
    "cost costs costly",
    "educate education educational",
    "environment environmental",
    "bus buses",
    "stress stressed",
  )
  expect Set.of(stems(forms)).size == 1
}

expect Set.of(stems("uniform form cost coast sleep sport")).size == 6
