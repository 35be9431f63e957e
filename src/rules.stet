// What every change has to keep true. The rules run after each change, which isn't saved if it
// breaks one, and they're also proved for every route.
part of state

pub State is saved_state.Stored {
  fn rules(before: State, after: State, edit tx: Tx) {
    // A new table won't compile until it's listed here.
    State { time_zone, closed_before, people, berths, nights, stays } = after
    is_harbormaster = tx.role == Role.harbormaster.rank
    today = before.today(tx.now)

    // What only the harbormaster does.
    kept_time_zone = tx.keeps_rule(
      "only the harbormaster sets the time zone",
      is_harbormaster or time_zone == before.time_zone,
    )
    proved require kept_time_zone

    kept_people = tx.keeps_rule(
      "only the harbormaster registers people and issues tokens",
      people.all_changes(before.people, (_, _, _) => is_harbormaster),
    )
    proved require kept_people

    kept_berths = tx.keeps_rule(
      "only the harbormaster adds or changes a berth",
      berths.all_changes(before.berths, (_, _, _) => is_harbormaster),
    )
    proved require kept_berths

    // The rules below pass over the nights that are past, so those mustn't come back.
    kept_closed = tx.keeps_rule(
      "a closed night is never reopened, and only past nights are closed",
      before.closed_before <= closed_before <= today,
    )
    proved require kept_closed

    kept_closing = tx.keeps_rule(
      "changing a berth, or a stay that has begun, closes the past",
      closed_before == today
        or (berths.all_old_rows(before.berths, _ => false)
          and stays.all_old_rows(before.stays, stay => today <= stay.arrival())),
    )
    proved require kept_closing

    kept_open = tx.keeps_rule(
      "changing a stay that hasn't begun doesn't close the past",
      closed_before == before.closed_before
        or stays.all_old_rows(before.stays, stay => stay.arrival() < today),
    )
    proved require kept_open

    kept_past = tx.keeps_rule(
      "a night that's past never changes",
      nights.all_changes(before.nights, ((_, day), _, _) => today <= day),
    )
    proved require kept_past

    // A berth's nights are its holder's to give.
    released_by_holder = nights.all_changes(before.nights, ((name, _), old_night, _) => {
      old_night is not none or before.berths.get(name)?.holder == tx.user_id
    })

    tx.guard_rule("only a berth's holder releases its nights", released_by_holder)

    taken_back_by_holder = nights.all_changes(before.nights, ((name, _), _, new_night) => {
      holder = before.berths.get(name)?.holder
      new_night is not none or holder == tx.user_id or holder != berths.get(name)?.holder
    })

    kept_take_backs = tx.keeps_rule(
      "only a berth's holder takes back its nights, unless it changes hands",
      taken_back_by_holder,
    )
    proved require kept_take_backs

    handed_over_clear = berths.all_changes(before.berths, (name, old_berth, new_berth) => {
      old_berth is none
        or old_berth?.holder == new_berth?.holder
        or nights.keys_in(nights_from(name, today)).is_empty()
    })

    kept_handovers = tx.keeps_rule("a new holder inherits no released nights", handed_over_clear)
    proved require kept_handovers

    // What it takes to confirm a stay.
    booked_by_visitor = stays.all_new_values(
      before.stays,
      stay => stay.visitor,
      id => { id == tx.user_id and tx.role == Role.visitor.rank },
    )
    kept_own_bookings = tx.keeps_rule("a visitor books only for themselves", booked_by_visitor)
    proved require kept_own_bookings

    new_boats_fit = stays.all_changes(before.stays, (_, old_stay, new_stay) => {
      stay = new_stay else return true
      old_stay is not none or stay.legs.all(leg => {
        berths.get(leg.berth) is some(berth) and fit.misfit(stay.boat.size, berth.space) is none
      })
    })

    kept_fit = tx.keeps_rule("a boat is only confirmed in a berth that it fits", new_boats_fit)
    proved require kept_fit

    takes_free_nights = stays.all_changes(before.stays, (id, old_stay, new_stay) => {
      stay = new_stay else return true
      old_stay is not none or stay.legs.all(leg => {
        before.is_free(leg.berth, leg.period())
          and after.is_all(leg.berth, leg.period(), :booked(id))
      })
    })

    kept_free_nights =
      tx.keeps_rule("a new stay takes nights that were released and free", takes_free_nights)
    proved require kept_free_nights

    // What a confirmed visitor can count on.
    nobody_is_evicted = nights.all_changes(before.nights, ((name, day), old_night, _) => {
      some(:booked(id)) = old_night else return true
      not (stays.get(id) is some(stay) and stay.holds(name, day))
    })

    tx.guard_rule("a night stays booked while its stay holds it", nobody_is_evicted)

    boats_still_fit = berths.all_changes(before.berths, (name, old_berth, new_berth) => {
      berth = new_berth else return false
      was = old_berth else return true
      was.space == berth.space or after.confirmed_boats_fit(name, berth.space, today)
    })

    kept_room = tx.keeps_rule(
      "a berth is never removed, or made too small for a confirmed boat",
      boats_still_fit,
    )
    proved require kept_room

    only_canceled_or_corrected = stays.all_changes(before.stays, (_, old_stay, new_stay) => {
      was = old_stay else return true
      stay = new_stay else return false
      is_canceled = stay.cancellation?.on == today and Stay { ..stay, cancellation: none } == was
      is_corrected = was.cancellation is none
        and today < was.departure()
        and Stay { ..stay, boat: was.boat } == was
      (is_harbormaster or was.visitor == tx.user_id) and (is_canceled or is_corrected)
    })

    kept_stays = tx.keeps_rule(
      "a stay only changes when its visitor or the harbormaster cancels it or corrects its boat",
      only_canceled_or_corrected,
    )
    proved require kept_stays

    corrected_boats_fit = stays.all_changes(before.stays, (_, old_stay, new_stay) => {
      was = old_stay else return true
      stay = new_stay else return true
      stay.boat == was.boat or stay.legs.all(leg => {
        leg.departure <= today
          or (berths.get(leg.berth) is some(berth)
            and fit.misfit(stay.boat.size, berth.space) is none)
      })
    })

    kept_corrected_fit = tx.keeps_rule(
      "a corrected boat fits each berth in which it has a night to come",
      corrected_boats_fit,
    )
    proved require kept_corrected_fit

    // A request may break this one, and gets 409.
    tx.guard_rule(
      "a visitor has at most 10,000 stays",
      stays.all_new_values(
        before.stays,
        stay => stay.visitor,
        id => stays.count_by(it => it.visitor, id) <= 10_000,
      ),
      message: "You have made too many bookings.",
    )

    // The rules above look at the rows that changed, and these proofs are about all of them. The
    // tests that break rules on purpose skip them.
    if not tx.skips_proof {
      proved require if before.is_valid() { after.is_valid() }
      proved require if before.every_boat_fits(today) { after.every_boat_fits(today) }

      // The next change may see an earlier date than `today`, but never one that's closed.
      proved require if before.every_boat_fits(before.closed_before) {
        after.every_boat_fits(closed_before)
      }

      proved require if before.is_valid() and before.nights_are_real() {
        after.nights_are_real() and holders_gave_nights(before, after, tx.user_id)
      }

      // Canceling frees a stay's nights without reading them, so these two rules rest on the stays
      // and the nights agreeing.
      proved require if before.is_valid() { released_by_holder and nobody_is_evicted }
    }
  }

  // A token may be withdrawn while a request that used it waits for its turn.
  fn check_caller(self, user: saved_state.AppUser, _now: Moment) {
    token_hash = user.key_hash else return
    if @token_owner(token_hash) is none { fail error.new(401, code: "token_withdrawn") }
  }
}
