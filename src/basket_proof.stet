// The lemmas that `find` uses to join up the claims of its steps.

part of basket

proof fn counted_once(wants: [Want]) {
  require every title: Text { wants.count(want => want.title == title) <= 1 }
  claim are_distinct(wants)

  prove every at, want in wants {
    every earlier in 0..at { wants[earlier].title != want.title }
  } by {
    prove wants[..at].count(each => each.title == want.title)
        + wants[at..].count(each => each.title == want.title)
      <= 1
  }
}

proof fn unshippable_unless_outranked(
  titles: [Text],
  plan: [Offer?],
  supplies: [Supply],
  catalog: Catalog,
) {
  require plan.size == supplies.size and is_never_outranked(plan, supplies, catalog)
  require every at, supply in supplies { titles.has(supply.want.title) == (plan[at] is none) }
  claim are_unshippable(titles, wants_of(supplies), catalog)
}
