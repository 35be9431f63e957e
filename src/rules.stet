// What every change has to keep true. The rules run after each change, which isn't saved if it
// breaks one.
//
// Each rule has a function. `keeps_rule` checks it as the change is saved, and the `proved require`
// on the next line has it proved for every route too. `guard_rule` only checks, so a rule that uses
// it says why.
part of state

pub State is saved_state.Stored {
  fn rules(before: State, after: State, edit tx: Tx) {
    // A new table won't compile until it's listed here, as a reminder to give it rules.
    State { time_zone: _, closed_before: _, people: _, berths: _, nights: _, stays: _ } = after
    today = before.today(tx.now)

    harbormaster_sets_time_zone(before, after, edit tx)
    harbormaster_changes_people(before, after, edit tx)
    harbormaster_changes_berths(before, after, edit tx)

    closed_nights_stay_closed(before, after, today, edit tx)
    berths_and_begun_stays_close_the_past(before, after, today, edit tx)
    other_stays_leave_the_past_open(before, after, today, edit tx)
    past_nights_never_change(before, after, today, edit tx)

    holder_releases_nights(before, after, edit tx)
    holder_takes_back_nights(before, after, edit tx)
    new_holder_inherits_no_nights(before, after, today, edit tx)

    booked_boat_fits(before, after, edit tx)
    corrected_boat_fits(before, after, today, edit tx)
    changed_berth_fits_its_boats(before, after, today, edit tx)

    visitor_books_for_themselves(before, after, edit tx)
    new_stay_takes_free_nights(before, after, edit tx)
    nobody_is_evicted(before, after, edit tx)
    stay_is_only_canceled_or_corrected(before, after, today, edit tx)
    visitor_keeps_to_the_limit(before, after, edit tx)

    // The rules above look at the rows that changed, and these proofs are about all of them. The
    // tests that break rules on purpose skip them. Keep them in this function, since it only passes
    // the rules' proofs on to the routes if it has some of its own.
    if not tx.skips_proof {
      proved require if before.is_valid() { after.is_valid() }
      proved require if before.every_boat_fits(today) { after.every_boat_fits(today) }

      // The next change may see an earlier date than `today`, but never one that's closed.
      proved require if before.every_boat_fits(before.closed_before) {
        after.every_boat_fits(after.closed_before)
      }

      proved require if before.is_valid() and before.nights_are_real() {
        after.nights_are_real() and holders_gave_nights(before, after, tx.user_id)
      }
    }
  }

  // A token may be withdrawn while a request that used it waits for its turn.
  fn check_caller(self, user: saved_state.AppUser, _now: Moment) {
    token_hash = user.key_hash else return
    if @token_owner(token_hash) is none { fail error.new(401, code: "token_withdrawn") }
  }
}

// ## What only the harbormaster does

fn is_by_harbormaster(tx: Tx) -> Bool { tx.role == Role.harbormaster.number }

fn harbormaster_sets_time_zone(before: State, after: State, edit tx: Tx) {
  holds = is_by_harbormaster(tx) or after.time_zone == before.time_zone
  kept = tx.keeps_rule("only the harbormaster sets the time zone", holds)
  proved require kept
}

fn harbormaster_changes_people(before: State, after: State, edit tx: Tx) {
  holds = after.people.all_changes(before.people, (_, _, _) => is_by_harbormaster(tx))
  kept = tx.keeps_rule("only the harbormaster registers people and issues tokens", holds)
  proved require kept
}

fn harbormaster_changes_berths(before: State, after: State, edit tx: Tx) {
  holds = after.berths.all_changes(before.berths, (_, _, _) => is_by_harbormaster(tx))
  kept = tx.keeps_rule("only the harbormaster adds or changes a berth", holds)
  proved require kept
}

// ## The past
// The rules further down pass over the nights that are past, so those mustn't come back.

fn closed_nights_stay_closed(before: State, after: State, today: Day, edit tx: Tx) {
  holds = before.closed_before <= after.closed_before <= today
  kept = tx.keeps_rule("a closed night is never reopened, and only past nights are closed", holds)
  proved require kept
}

fn berths_and_begun_stays_close_the_past(before: State, after: State, today: Day, edit tx: Tx) {
  holds = after.closed_before == today
    or (after.berths.all_old_rows(before.berths, _ => false)
      and after.stays.all_old_rows(before.stays, stay => today <= stay.arrival()))
  kept = tx.keeps_rule("changing a berth, or a stay that has begun, closes the past", holds)
  proved require kept
}

fn other_stays_leave_the_past_open(before: State, after: State, today: Day, edit tx: Tx) {
  holds = after.closed_before == before.closed_before
    or after.stays.all_old_rows(before.stays, stay => stay.arrival() < today)
  kept = tx.keeps_rule("changing a stay that hasn't begun doesn't close the past", holds)
  proved require kept
}

fn past_nights_never_change(before: State, after: State, today: Day, edit tx: Tx) {
  holds = after.nights.all_changes(before.nights, ((_, day), _, _) => today <= day)
  kept = tx.keeps_rule("a night that's past never changes", holds)
  proved require kept
}

// ## A berth's nights are its holder's to give

fn holder_releases_nights(before: State, after: State, edit tx: Tx) {
  holds = after.nights.all_changes(before.nights, ((name, _), old_night, _) => {
    old_night is not none or before.berths.get(name)?.holder == tx.user_id
  })

  // Canceling frees a stay's nights without reading them, which would release one that had no row.
  // So this is only proved where the stays and the nights agree, as every change leaves them.
  tx.guard_rule("only a berth's holder releases its nights", holds)
  if not tx.skips_proof {
    proved require if before.is_valid() { holds }
  }
}

fn holder_takes_back_nights(before: State, after: State, edit tx: Tx) {
  holds = after.nights.all_changes(before.nights, ((name, _), _, new_night) => {
    holder = before.berths.get(name)?.holder
    new_night is not none or holder == tx.user_id or holder != after.berths.get(name)?.holder
  })

  kept =
    tx.keeps_rule("only a berth's holder takes back its nights, unless it changes hands", holds)
  proved require kept
}

fn new_holder_inherits_no_nights(before: State, after: State, today: Day, edit tx: Tx) {
  holds = after.berths.all_changes(before.berths, (name, old_berth, new_berth) => {
    old_berth is none
      or old_berth?.holder == new_berth?.holder
      or after.nights.keys_in(nights_from(name, today)).is_empty()
  })

  kept = tx.keeps_rule("a new holder inherits no released nights", holds)
  proved require kept
}

// ## A boat fits its berth

fn booked_boat_fits(before: State, after: State, edit tx: Tx) {
  holds = after.stays.all_changes(before.stays, (_, old_stay, new_stay) => {
    stay = new_stay else return true
    old_stay is not none or stay.legs.all(leg => fits_leg(after, stay.boat.size, leg))
  })

  kept = tx.keeps_rule("a boat is only confirmed in a berth that it fits", holds)
  proved require kept
}

fn corrected_boat_fits(before: State, after: State, today: Day, edit tx: Tx) {
  holds = after.stays.all_changes(before.stays, (_, old_stay, new_stay) => {
    was = old_stay else return true
    stay = new_stay else return true
    stay.boat == was.boat
      or stay.legs.all(leg => leg.departure <= today or fits_leg(after, stay.boat.size, leg))
  })

  kept = tx.keeps_rule("a corrected boat fits each berth in which it has a night to come", holds)
  proved require kept
}

fn changed_berth_fits_its_boats(before: State, after: State, today: Day, edit tx: Tx) {
  holds = after.berths.all_changes(before.berths, (name, old_berth, new_berth) => {
    berth = new_berth else return false
    was = old_berth else return true
    was.space == berth.space or after.confirmed_boats_fit(name, berth.space, today)
  })

  kept = tx.keeps_rule("a berth is never removed, or made too small for a confirmed boat", holds)
  proved require kept
}

// The rules don't call `require_fit`, or a slip there would get past them too.
fn fits_leg(state: State, boat: BoatSize, leg: Leg) -> Bool {
  state.berths.get(leg.berth) is some(berth) and fit.misfit(boat, berth.space) is none
}

// ## Stays

fn visitor_books_for_themselves(before: State, after: State, edit tx: Tx) {
  holds = after.stays.all_new_values(
    before.stays,
    stay => stay.visitor,
    id => { id == tx.user_id and tx.role == Role.visitor.number },
  )

  kept = tx.keeps_rule("a visitor books only for themselves", holds)
  proved require kept
}

fn new_stay_takes_free_nights(before: State, after: State, edit tx: Tx) {
  holds = after.stays.all_changes(before.stays, (id, old_stay, new_stay) => {
    stay = new_stay else return true
    old_stay is not none or stay.legs.all(leg => {
      before.is_free(leg.berth, leg.period()) and after.is_all(leg.berth, leg.period(), :booked(id))
    })
  })

  kept = tx.keeps_rule("a new stay takes nights that were released and free", holds)
  proved require kept
}

fn nobody_is_evicted(before: State, after: State, edit tx: Tx) {
  holds = after.nights.all_changes(before.nights, ((name, day), old_night, _) => {
    some(:booked(id)) = old_night else return true
    not (after.stays.get(id) is some(stay) and stay.holds(name, day))
  })

  // Canceling frees a stay's nights without reading them, which would evict any other stay that had
  // one. So this is only proved where the stays and the nights agree, as every change leaves them.
  tx.guard_rule("a night stays booked while its stay holds it", holds)
  if not tx.skips_proof {
    proved require if before.is_valid() { holds }
  }
}

fn stay_is_only_canceled_or_corrected(before: State, after: State, today: Day, edit tx: Tx) {
  holds = after.stays.all_changes(before.stays, (_, old_stay, new_stay) => {
    was = old_stay else return true
    stay = new_stay else return false
    is_canceled = stay.cancellation?.on == today and Stay { ..stay, cancellation: none } == was
    is_corrected = was.cancellation is none
      and today < was.departure()
      and Stay { ..stay, boat: was.boat } == was
    (is_by_harbormaster(tx) or was.visitor == tx.user_id) and (is_canceled or is_corrected)
  })

  kept = tx.keeps_rule(
    "a stay only changes when its visitor or the harbormaster cancels it or corrects its boat",
    holds,
  )
  proved require kept
}

fn visitor_keeps_to_the_limit(before: State, after: State, edit tx: Tx) {
  holds = after.stays.all_new_values(
    before.stays,
    stay => stay.visitor,
    id => after.stays.count_by(it => it.visitor, id) <= 10_000,
  )

  // This isn't proved, since a request may break it. That gets 409.
  tx.guard_rule(
    "a visitor has at most 10,000 stays",
    holds,
    message: "You have made too many bookings.",
  )
}
