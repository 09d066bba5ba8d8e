// Looks for a basket that ships, when the first one doesn't. Any will do, whatever it costs.
//
// It keeps a plan that ships, and makes room in it for one missing title at a time. It tries each
// parcel that could hold that title. That may break up the plan's other parcels, so it does the
// same for the titles that they had. A guess usually places those at once, but only the parcels
// that are tried one by one rule anything out.

part repair_proof

import ./asker { Asker }
import ./books { Offer }
import ./plan { Plan, is_among, is_decided, is_refused, parcel, parcel_from }
import ./quotes { Quotes }
import ./reader { Reading }

// A copy, and its title's position in the list.
data Held { title: Size, offer: Offer }

// What stays fixed while room is made for one title.
data Task {
  copies: [List<Offer>],
  // The same copies, by seller.
  holdings: read Map<Int, List<Held>>,
  // The plan so far, whose parcels are kept where they can be.
  base: [Offer?],
  required: [Bool],
  // The most books to try in a parcel.
  max_books: Size? = none,
  // The most parcels to try.
  max_tries: Size? = none,
}

// The parcels that have been chosen, of which the last may still be being packed.
data Attempt {
  chosen: Plan,
  sellers: List<Int> = [],
  tries: Int = 0,
  // Where earlier attempts had got to, that couldn't be finished.
  dead_ends: Set<Progress> = Set(),
}

// Whether an attempt can be finished depends only on which titles and sellers it has used up.
data Progress { bought: List<Bool>, sellers: List<Int> }

fn Attempt.progress(self) -> Progress {
  Progress { bought: @chosen.map(pick => pick is not none), sellers: @sellers.sorted() }
}

// At most a flag and a seller for each title, and an estimate for the lists and the Set.
fn progress_bytes(title_count: Size) -> Int { 9 * title_count + 100 }

// Looking up a parcel takes about as long as this many steps, whatever its size.
const steps_per_parcel = 20

fn is_accepted(copies: [Offer], edit asker: Asker) -> Bool {
  claim asker.quotes.grows_from(old asker.quotes)
  claim if succeeds and not result { asker.quotes.known.get(copies) is some(:refused) }

  asker.budget.spend(steps_per_parcel + copies.size)
  asker.budget.check_memory(asker.quotes.bytes)
  asker.ask(copies) != :refused
}

// Adds titles to a plan that ships. It only tries every way once there's nothing more to read.
pub fn place_titles(edit plan: Plan, copies: [List<Offer>], reading: Reading, edit asker: Asker) {
  claim asker.quotes.adds_only_answers(old asker.quotes)
  claim plan.size == old plan.size
  claim if succeeds and reading == :ended { is_decided(plan, plan.size, copies, asker.quotes) }

  try_copies(edit plan, copies, edit asker)
  if not plan.has(none) { return }
  match reading {
    :goes_on => {}
    :ended => decide_titles(edit plan, copies, edit asker)
    // An unread offer might get any parcel accepted, so only a basket of all the titles will do.
    :held_back => plan = complete_plan(plan, copies, edit asker) else return
  }
}

// A title that's hard to place mustn't use up the limits, since the next page may have an easy
// copy.
const quick_tries = 100

// Adds what titles it can to a plan that ships. It rules nothing out, so it's free to guess.
pub fn try_copies(edit plan: Plan, copies: [List<Offer>], edit asker: Asker) {
  claim asker.quotes.adds_only_answers(old asker.quotes)
  claim plan.size == old plan.size

  fill(edit plan, List.filled(plan.size, true), copies, edit asker)
  if not plan.has(none) { return }

  asker.budget.spend(copies.sum(offers => offers.size))
  holdings = holdings_of(copies)
  for title in 0..plan.size {
    if plan[title] is not none { continue }
    required = List.filled_by(plan.size, at => at == title or plan[at] is not none)
    task = Task { copies, holdings, base: plan, required, max_tries: quick_tries }
    plan = solve(task, edit asker) else continue
  }
}

// Goes down the list, and gives the plan each title that can ship along with its earlier titles.
// `copies` has to have every acceptable copy, since any might get a parcel accepted.
fn decide_titles(edit plan: Plan, copies: [List<Offer>], edit asker: Asker) {
  claim asker.quotes.adds_only_answers(old asker.quotes)
  claim plan.size == old plan.size
  claim if succeeds { is_decided(plan, plan.size, copies, asker.quotes) }

  holdings = holdings_of(copies)
  for title in 0..plan.size {
    invariant plan.size == old plan.size and is_decided(plan, title, copies, asker.quotes)

    if plan[title] is not none { continue }
    required = List.filled_by(plan.size, at => at == title or (at < title and plan[at] is not none))
    plan = solve(Task { copies, holdings, base: plan, required }, edit asker) else continue
  }
}

// Returns a plan that ships and has every title, or none if these copies don't make one.
fn complete_plan(plan: Plan, copies: [List<Offer>], edit asker: Asker) -> Plan? {
  claim asker.quotes.adds_only_answers(old asker.quotes)
  claim if succeeds and result is some(whole) { whole.size == plan.size and not whole.has(none) }
  claim if succeeds and result is none {
    every other: Plan {
      if other.size == plan.size and is_among(other, copies) and not other.has(none) {
        is_refused(other, asker.quotes)
      }
    }
  }

  holdings = holdings_of(copies)
  solve(Task { copies, holdings, base: plan, required: List.filled(plan.size, true) }, edit asker)
}

fn holdings_of(copies: [List<Offer>]) -> Map<Int, List<Held>> {
  claim are_holdings_of(result, copies)

  var holdings = Map<Int, List<Held>>()
  for title, offers in copies {
    invariant are_holdings_of(holdings, copies[..title])

    for at, offer in offers {
      invariant are_holdings_of(holdings, copies[..title])
      invariant every done in offers[..at] {
        holdings.get(done.seller) is some(own) and is_listed(title, done, own, 0)
      }

      holdings.get_or_insert(offer.seller, []).push(Held { title, offer })
    }
  }

  holdings
}

// One large seller can have too many parcels to try, so every seller's small ones come first.
const parcel_sizes: List<Size?> = [2, 3, none]

// Returns a plan that ships and has the required titles, or none if it finds none.
fn solve(task: Task, edit asker: Asker) -> Plan? {
  proved require are_holdings_of(task.holdings, task.copies)
  claim asker.quotes.grows_from(old asker.quotes)
  claim if succeeds and result is some(plan) { has_titles(plan, task.required) }
  claim if succeeds and result is none {
    every other: Plan {
      if task.covers(other) { is_refused(other, asker.quotes) }
    }
  }

  for max_books in parcel_sizes {
    var attempt = Attempt { chosen: List.filled(task.required.size, none) }
    if finish(Task { ..task, max_books }, edit attempt, edit asker) is some(plan) { return plan }
  }

  none
}

// Tries each way to add parcels from other sellers to the attempt.
// allow(may-not-terminate): Each level gives the attempt a title that it lacked.
fn finish(task: Task, edit attempt: Attempt, edit asker: Asker) -> Plan? {
  proved require attempt.is_sound(task, asker.quotes)
  claim asker.quotes.grows_from(old asker.quotes)
  claim if succeeds and result is some(plan) { has_titles(plan, task.required) }
  claim if succeeds and result is none {
    attempt.chosen == old attempt.chosen
      and attempt.sellers == old attempt.sellers
      and are_dead(attempt.dead_ends, task, asker.quotes)
      and every other: Plan {
        if task.covers(other) and has_reached(other, attempt.progress()) {
          is_refused(other, asker.quotes)
        }
      }
  }

  progress = attempt.progress()
  if attempt.dead_ends.has(progress) { return none }

  title = match guess(task, attempt, edit asker) {
    :found(plan) => return plan
    :missing(hardest) => hardest
  }

  for at, offer in task.copies[title] {
    invariant asker.quotes.grows_from(old asker.quotes)
      and are_dead(attempt.dead_ends, task, asker.quotes)
    invariant attempt.chosen == old attempt.chosen and attempt.sellers == old attempt.sellers
    invariant every other: Plan {
      if task.covers(other)
          and has_reached(other, progress)
          and other[title] is some(theirs)
          and task.copies[title][..at].has(theirs) {
        is_refused(other, asker.quotes)
      }
    }

    asker.budget.spend(attempt.sellers.size + 1)
    if attempt.sellers.has(offer.seller) { continue }
    attempt.sellers.push(offer.seller)
    attempt.chosen[title] = offer
    if try_parcels(task, edit attempt, offer.seller, 0, edit asker) is some(plan) { return plan }
    attempt.chosen[title] = none
    _ = attempt.sellers.pop()
  }

  attempt.dead_ends.add(progress)
  asker.budget.check_memory(
    asker.quotes.bytes + attempt.dead_ends.size * progress_bytes(attempt.chosen.size)
  )
  none
}

// Tries a seller's parcel as it is, and with each choice of its copies from `first` on.
fn try_parcels(
  task: Task,
  edit attempt: Attempt,
  seller: Int,
  first: Size,
  edit asker: Asker,
) -> Plan? {
  proved require attempt.is_sound(task, asker.quotes) and attempt.sellers.has(seller)
  claim asker.quotes.grows_from(old asker.quotes)
  claim if succeeds and result is some(plan) { has_titles(plan, task.required) }
  claim if succeeds and result is none {
    attempt.chosen == old attempt.chosen
      and attempt.sellers == old attempt.sellers
      and are_dead(attempt.dead_ends, task, asker.quotes)
      and every other: Plan {
        if task.covers(other)
            and extends_parcel(other, task, attempt.chosen, attempt.sellers, seller, first) {
          is_refused(other, asker.quotes)
        }
      }
  }

  if attempt.tries == task.max_tries { return none }
  attempt.tries += 1
  packed = parcel_from(seller, attempt.chosen)
  if not strands_a_title(task, attempt, edit asker) and is_accepted(packed, edit asker) {
    if finish(task, edit attempt, edit asker) is some(plan) { return plan }
  }

  prove every other: Plan {
    if task.covers(other)
        and extends_parcel(other, task, attempt.chosen, attempt.sellers, seller, first)
        and has_same_parcel(other, attempt.chosen, seller) {
      is_refused(other, asker.quotes)
    }
  } by {
    same_parcel(other, attempt.chosen, seller)
    prove has_reached(other, attempt.progress())
  }

  if packed.size == task.max_books { return none }
  own = task.holdings[seller]
  asker.budget.spend(own.size - first)
  for at in first..own.size {
    invariant asker.quotes.grows_from(old asker.quotes)
      and are_dead(attempt.dead_ends, task, asker.quotes)
    invariant attempt.chosen == old attempt.chosen and attempt.sellers == old attempt.sellers
    invariant every other: Plan {
      if task.covers(other)
          and extends_parcel(other, task, attempt.chosen, attempt.sellers, seller, first) {
        is_refused(other, asker.quotes)
          or (extends_parcel(other, task, attempt.chosen, attempt.sellers, seller, at)
            and not has_same_parcel(other, attempt.chosen, seller))
      }
    }

    held = own[at]
    if attempt.chosen[held.title] is not none { continue }
    attempt.chosen[held.title] = held.offer
    if try_parcels(task, edit attempt, seller, at + 1, edit asker) is some(plan) { return plan }
    attempt.chosen[held.title] = none
  }

  none
}

// Says whether the attempt lacks a required title that only its own sellers have.
fn strands_a_title(task: Task, attempt: Attempt, edit asker: Asker) -> Bool {
  proved require attempt.chosen.size == task.required.size
  claim identical(asker.quotes, old asker.quotes)
  claim if succeeds and result {
    any title, is_required in task.required {
      is_required
        and attempt.chosen[title] is none
        and task.copies.get(title) is some(offers)
        and every offer in offers { attempt.sellers.has(offer.seller) }
    }
  }

  asker.budget.spend(steps_per_parcel + task.required.size)
  for title, is_required in task.required {
    if not is_required or attempt.chosen[title] is not none { continue }
    offers = task.copies[title]
    other = offers.find_where(offer => not attempt.sellers.has(offer.seller))
    asker.budget.spend(((other else offers.size) + 1) * attempt.sellers.size)
    if other is none { return true }
  }

  false
}

type Guess = found(Plan) | missing(Size)

// Adds to the attempt the base's parcels that it leaves whole, and fills in the rest. If required
// titles are still missing, it names the one with the fewest copies.
fn guess(task: Task, attempt: Attempt, edit asker: Asker) -> Guess {
  proved require attempt.chosen.size == task.required.size
  claim asker.quotes.grows_from(old asker.quotes)
  claim if succeeds {
    match result {
      :found(plan) => has_titles(plan, task.required)
      :missing(title) =>
        title < task.required.size and task.required[title] and attempt.chosen[title] is none
    }
  }

  var broken = Set.of(attempt.sellers)
  for title, pick in task.base {
    if pick is some(offer) and attempt.chosen[title] is not none { broken.add(offer.seller) }
  }

  var plan = copy attempt.chosen
  for title, pick in task.base {
    if pick is some(offer) and not broken.has(offer.seller) { plan[title] = offer }
  }

  prove every title, pick in attempt.chosen { pick is none or plan[title] is not none }
  fill(edit plan, task.required, task.copies, edit asker)
  var hardest: Size? = none
  for title, is_required in task.required {
    invariant if hardest is some(other) {
      other < title and task.required[other] and plan[other] is none
    }

    if not is_required or plan[title] is not none { continue }
    if hardest is some(other) and task.copies[other].size <= task.copies[title].size { continue }
    hardest = title
  }

  if hardest is some(title) { :missing(title) } else { :found(plan) }
}

// Gives each required title that's missing the cheapest copy that its seller will ship, along with
// what it already has in the plan.
fn fill(edit plan: Plan, required: [Bool], copies: [List<Offer>], edit asker: Asker) {
  claim asker.quotes.grows_from(old asker.quotes)
  claim plan.size == old plan.size
  claim every title, pick in old plan { pick is none or plan[title] is not none }

  asker.budget.spend(steps_per_parcel * plan.size)
  var parcels = Map<Int, List<Held>>()
  for title, pick in plan {
    if pick is some(offer) {
      parcels.get_or_insert(offer.seller, []).push(Held { title, offer })
    }
  }

  for title, is_required in required {
    if not is_required or plan[title] is not none { continue }
    for offer in copies[title] {
      edit packed = parcels.get_or_insert(offer.seller, [])
      at = packed.partition_point(held => held.title < title)
      packed.insert(at, Held { title, offer })
      if is_accepted(packed.map(held => held.offer), edit asker) {
        plan[title] = offer
        break
      }

      _ = packed.remove(at)
    }
  }
}
