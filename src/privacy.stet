// Proves that what someone is told doesn't depend on another visitor's stay. Nothing calls this
// code. A proof can't compare two walks of an index, so `stays_page` isn't here, and has a claim of
// its own.
part of state

// What a holder or a visitor can ask. Add a case for each new function that answers them.
pub type Question =
  | berth(BerthName)
  | berths(Paging)
  | nights(BerthName, Day, Paging)
  | vacancies(BoatSize, Period)
  | plan(BoatSize, Period)
  | stay(Text)
  | release(BerthName, Period)
  | take_back(BerthName, Period)
  | book(Boat, JoinedLegs)
  | correct_boat(Text, Boat)
  | cancel(Text)

// Where a stay is stored: in its own row, which may be absent, and as the id on each of its nights.
pub type Secret = stay(Text, Stay?) | booked_for(BerthName, Day, Text)

type Outcome<T> = replied(T) | refused(error.Error)

fn outcome<T>(ask: fn() -> T fails error.Error) -> Outcome<T> {
  :replied(ask() catch refusal { return :refused(refusal) })
}

// Whether `ask` gets the same answer, or the same refusal, in both states.
fn agree<T>(
  edit one: State,
  edit other: State,
  ask: fn(edit State) -> T fails error.Error,
) -> ProofOnly<Bool> {
  in_one = outcome(() => ask(edit one))
  in_other = outcome(() => ask(edit other))
  proof_only(identical(in_one, in_other))
}

// Adding, rewriting or removing someone else's stay changes no answer, for anyone but the
// harbormaster, and nor does giving a booked night to another stay. Which nights are booked is left
// as it is, since that isn't a secret.
pub fn others_stays_change_no_answer(
  edit one: State,
  edit tx: Tx,
  question: Question,
  secret: Secret,
) -> ProofOnly<Bool> fails nothing {
  claim result

  if tx.role == Role.harbormaster.number { return proof_only(true) }

  var other = copy one
  match secret {
    :stay(id, other_stay) => {
      // This doesn't call `may_see_stay`, or a slip there would change the claim along with the
      // code.
      is_own = one.stays.get(id)?.visitor == tx.user_id or other_stay?.visitor == tx.user_id
      if is_own { return proof_only(true) }
      if other_stay is some(stay) { other.stays.put(id, stay) } else { other.stays.remove(id) }
    }
    :booked_for(name, night, id) => {
      // A proof can't compare two walks that read different nights. A search's own claims say what
      // it finds by the free nights alone, and the list of nights and plans are left to
      // scenes/privacy.tests.
      if question is :nights(_, _, _) | :vacancies(_, _) | :plan(_, _) { return proof_only(true) }
      if one.nights.get((name, night)) is some(:booked(_)) {
        other.nights.put((name, night), :booked(id))
      }
    }
  }

  viewer = writer_for(tx)
  match question {
    :berth(name) => agree(edit one, edit other, state => state.berth(viewer, name))
    :berths(paging) => agree(edit one, edit other, state => state.berths_page(viewer, paging))
    :nights(name, first, paging) =>
      agree(edit one, edit other, state => state.nights_page(viewer, name, first, paging))
    :vacancies(boat, period) =>
      agree(edit one, edit other, state => state.vacancies(viewer, boat, period, tx.now))
    :plan(boat, period) =>
      agree(edit one, edit other, state => state.plan(viewer, boat, period, tx.now))
    :stay(asked) => agree(edit one, edit other, state => state.stay(viewer, asked))
    :release(name, period) => agree(edit one, edit other, state => state.release(tx, name, period))
    :take_back(name, period) =>
      agree(edit one, edit other, state => state.take_back(tx, name, period))
    // Two bookings get different ids, and `book` has its own claim about the rest of its answer.
    :book(boat, legs) => {
      // A proof can't compare two runs of a loop, so these steps compare them leg by leg. Which leg
      // is refused, and why, goes by the free nights, and not by who has the others.
      spec today = one.today(tx.now)
      prove every leg in legs {
        one.can_book_leg(boat.size, leg, today) == other.can_book_leg(boat.size, leg, today)
      }

      prove if one.bookable_legs(boat.size, legs, today) fails error.Error(in_one)
          and other.bookable_legs(boat.size, legs, today) fails error.Error(in_other) {
        identical(in_one, in_other)
      }

      agree(edit one, edit other, state => { _ = state.book(edit tx, boat, legs) })
    }
    :correct_boat(asked, boat) =>
      agree(edit one, edit other, state => state.correct_boat(tx, asked, boat))
    :cancel(asked) => agree(edit one, edit other, state => state.cancel(tx, asked))
  }
}
