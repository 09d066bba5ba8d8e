fn offer(condition: Condition, edition: Edition?) -> Offer {
  Offer { listing: 1, seller: 1, price: 50_00, condition, edition }
}

test "a copy may be in the worst condition that the buyer allows, or better" {
  want = Want { title: "Tutunamayanlar", worst_condition: :good }
  accepted = Condition.all.filter(condition => want.accepts(offer(condition, none)))
  expect accepted == [:good, :very_good, :like_new]
}

test "both edition limits are inclusive" {
  want = Want { title: "Calculus", oldest_edition: 3, newest_edition: 5 }
  edition = each(1..8)
  expect want.accepts(offer(:good, edition)) == (edition is 3 | 4 | 5)
}

test "an unknown edition only suits a buyer who takes any" {
  unknown = offer(:like_new, none)
  expect Want { title: "Calculus" }.accepts(unknown)
  expect not Want { title: "Calculus", oldest_edition: 1 }.accepts(unknown)
  expect not Want { title: "Calculus", newest_edition: 99 }.accepts(unknown)
}
