// Each change that can be made to the State. One that's refused fails with the error to send.
part of state

// ## The marina

pub fn State.set_time_zone(edit self, tx: Tx, name: Str) {
  writer_for(tx).require_role(:harbormaster)
  error.check(
    calendar.is_time_zone(name),
    "Name a time zone such as Europe/Athens.",
    code: "unknown_time_zone",
  )
  @time_zone = name
}

// Returns today, for a change that would do harm if an earlier night came back. Other changes don't
// close the past, so that a wrong time zone or a fast clock can usually be put right at once.
fn State.close_past(edit self, now: Moment) -> Day {
  @closed_before = @today(now)
  @closed_before
}

// Returns today, for a change to this stay. A stay has begun once its first night has passed. Until
// then a change covers all of its nights, and so holds good on any earlier date.
fn State.close_past_if_begun(edit self, stay: Stay, now: Moment) -> Day {
  today = @today(now)
  if stay.arrival() < today { @close_past(now) } else { today }
}

// ## People

// Returns the new person's id.
pub fn State.register(edit self, edit tx: Tx, take person: Person) -> Text {
  writer_for(tx).require_role(:harbormaster)
  id = tx.new_id()
  @people.insert(id, person)
  id
}

// Replaces a person's token, or withdraws it if `token_hash` is none. Their rows stay as they are.
pub fn State.set_token(edit self, tx: Tx, id: Str, token_hash: Text?) -> Person {
  writer_for(tx).require_role(:harbormaster)
  person = Person { ..error.found(@people.get(id)), token_hash }
  @people.put(id, person)
  person
}

// ## Berths

pub fn State.add_berth(edit self, tx: Tx, name: BerthName, take berth: Berth) {
  writer_for(tx).require_role(:harbormaster)
  @require_holder(berth.holder)
  if @berths.has(name) {
    fail error.conflict("A berth already has that name.", code: "name_taken")
  }

  @berths.insert(name, berth)
}

pub fn State.remeasure(edit self, tx: Tx, name: BerthName, space: Space) -> Berth {
  claim succeeds
    == (tx.role == Role.harbormaster.number
      and (old self).berths.row(name) is not none
      and (old self).confirmed_boats_fit(name, space, (old self).today(tx.now)))
  claim if succeeds {
    @berths.row(name) == some(result)
      and result.space == space
      and (old self).is_held_by(name, result.holder)
  }

  writer_for(tx).require_role(:harbormaster)
  berth = Berth { ..error.found(@berths.get(name)), space }
  today = @close_past(tx.now)
  if not @confirmed_boats_fit(name, space, today) {
    fail error.conflict(
      "A confirmed boat would no longer fit. Cancel its stay first.",
      code: "would_not_fit",
    )
  }

  @berths.put(name, berth)
  berth
}

// The new holder hasn't released anything, so the berth's free nights are taken back, and it can't
// change hands while one is booked.
pub fn State.hand_over(edit self, tx: Tx, name: BerthName, holder: Str) -> Berth {
  claim succeeds
    == (tx.role == Role.harbormaster.number
      and (old self).berths.row(name) is some(was)
      and (old self).people.row(holder)?.role == :holder
      and (was.holder == holder or (old self).is_unbooked_from(name, (old self).today(tx.now))))
  claim if succeeds {
    @berths.row(name) == some(result)
      and result.holder == holder
      and (old self).berths.row(name)?.space == result.space
  }

  claim if succeeds and not (old self).is_held_by(name, holder) {
    @nights.count_in(nights_from(name, (old self).today(tx.now))) == 0
  }

  writer_for(tx).require_role(:harbormaster)
  var berth = error.found(@berths.get(name))
  @require_holder(holder)
  if berth.holder == holder { return berth }

  today = @close_past(tx.now)
  if not @is_unbooked_from(name, today) {
    fail error.conflict("A visitor is confirmed in this berth.", code: "would_evict")
  }

  _ = @nights.remove_range(nights_from(name, today))
  berth.holder = holder
  @berths.put(name, berth)
  berth
}

fn State.is_unbooked_from(self, name: BerthName, first: Day) -> Bool {
  claim result
    == every day in first..calendar.last_day { @nights.row((name, day)) is not some(:booked(_)) }

  not @nights.keys_in(nights_from(name, first)).any(key => @nights.get(key) != some(:free))
}

fn State.require_holder(self, id: Str) {
  if @people.get(id)?.role != :holder {
    fail error.bad_request("No holder has that id.", code: "unknown_holder")
  }
}

// ## Nights

spec fn State.is_held_by(self, name: BerthName, user: Str) -> Bool {
  @berths.row(name) is some(berth) and berth.holder == user
}

// Nights that are already released stay as they are, whether they're free or booked.
pub fn State.release(edit self, tx: Tx, name: BerthName, period: Period) {
  claim succeeds == (@is_held_by(name, tx.user_id) and period.is_open((old self).today(tx.now)))
  claim if succeeds {
    is_released((old self).nights, @nights, name, period.from, period.until)
  }

  @require_own_berth(writer_for(tx), name)
  period.require_open(@today(tx.now))
  for day in period.from..period.until {
    if not @nights.has((name, day)) { @nights.insert((name, day), :free) }
  }
}

// These nights of this berth are free if they weren't released before, and no other has changed.
spec fn is_released(before: Nights, after: Nights, name: BerthName, from: Int, until: Int) -> Bool {
  every key: (BerthName, Day) {
    is_new = key.0 == name and from <= key.1 < until and before.row(key) is none
    after.row(key) == if is_new { some(:free) } else { before.row(key) }
  }
}

// Takes back all of the period's released nights, or none if any of them is booked. The period may
// end any time, since a night that was released can be over three years away if the date goes back.
pub fn State.take_back(edit self, tx: Tx, name: BerthName, period: Period) {
  // Only a confirmed visitor keeps a holder from a night that's still to come.
  claim succeeds
    == (@is_held_by(name, tx.user_id)
      and (old self).today(tx.now) <= period.from
      and (old self).is_unbooked(name, period))

  claim if succeeds {
    is_removed((old self).nights, @nights, name, period.from, period.until)
  }

  @require_own_berth(writer_for(tx), name)
  period.require_to_come(@today(tx.now))
  @require_unbooked(name, period)
  _ = @nights.remove_range(nights_in(name, period))
}

spec fn State.is_unbooked(self, name: BerthName, period: Period) -> Bool {
  every day in period.from..period.until { @nights.row((name, day)) is not some(:booked(_)) }
}

fn State.require_unbooked(self, name: BerthName, period: Period) {
  // Only a booked night stops a holder from coming home.
  claim succeeds == @is_unbooked(name, period)

  if @nights.keys_in(nights_in(name, period)).any(key => @nights.get(key) != some(:free)) {
    fail error.conflict("A visitor is confirmed for some of those nights.", code: "would_evict")
  }
}

// These nights of this berth are no longer released, and no other has changed.
spec fn is_removed(before: Nights, after: Nights, name: BerthName, from: Int, until: Int) -> Bool {
  every key: (BerthName, Day) {
    after.row(key) == if key.0 == name and from <= key.1 < until { none } else { before.row(key) }
  }
}

// ## Stays

// Sets the nights that the legs have from `first` on.
fn set_nights(edit nights: Nights, legs: Legs, first: Day, night: Night) {
  claim is_set(old nights, nights, legs, first, legs[legs.size - 1].departure, night)

  for day in first..legs[legs.size - 1].departure {
    if berth_in(legs, day) is some(name) { nights.put((name, day), night) }
  }
}

// The legs' nights between these days are now `night`, and no other has changed.
spec fn is_set(
  before: Nights,
  after: Nights,
  legs: Legs,
  from: Int,
  until: Int,
  night: Night,
) -> Bool {
  every key: (BerthName, Day) {
    is_theirs = from <= key.1 < until and berth_in(legs, key.1) == some(key.0)
    after.row(key) == if is_theirs { some(night) } else { before.row(key) }
  }
}

// Books all of the legs, or refuses as the first that fails would be refused alone. Returns the new
// stay and its id.
pub fn State.book(edit self, edit tx: Tx, boat: Boat, asked: JoinedLegs) -> (Text, Stay) {
  // The rules would all hold if every booking were refused, so this says exactly when one is.
  claim succeeds
    == (tx.role == Role.visitor.number
      and (old self).can_book(boat.size, asked, (old self).today(tx.now)))
  claim if succeeds {
    result.1.visitor == tx.user_id
      and result.1.boat == boat
      and result.1.legs == asked
      and result.1.cancellation is none
      and @stays.row(result.0) == some(result.1)
  }

  writer_for(tx).require_role(:visitor)
  legs = @bookable_legs(boat.size, asked, @today(tx.now))

  id = tx.new_id()
  stay = Stay { visitor: tx.user_id, boat, legs }
  @stays.insert(id, stay)
  set_nights(edit @nights, stay.legs, stay.arrival(), :booked(id))
  (id, stay)
}

spec fn State.can_book(self, boat: BoatSize, legs: [Leg], today: Day) -> Bool {
  every leg in legs { @can_book_leg(boat, leg, today) }
}

// The leg has nights that can still be booked, in a berth that a search would offer for them.
spec fn State.can_book_leg(self, boat: BoatSize, leg: Leg, today: Day) -> Bool {
  leg.arrival < leg.departure
    and leg.period().is_open(today)
    and @is_vacant(leg.berth, boat, leg.period())
}

// Returns the legs that were asked for, now that each is known to have a night.
fn State.bookable_legs(self, boat: BoatSize, asked: JoinedLegs, today: Day) -> Legs {
  claim succeeds == @can_book(boat, asked, today)
  claim if succeeds { result == asked }

  // The refusal is that of the first leg which can't be booked. privacy.stet relies on this.
  claim if fails error.Error(refusal) {
    any at in 0..asked.size {
      (every earlier in 0..at { @can_book_leg(boat, asked[earlier], today) })
        and @require_bookable(boat, asked[at], today) fails error.Error(alone)
        and identical(refusal, alone)
    }
  }

  for leg in asked { @require_bookable(boat, leg, today) }
  Legs(copy asked)
}

fn State.require_bookable(self, boat: BoatSize, leg: Leg, today: Day) {
  claim succeeds == @can_book_leg(boat, leg, today)

  period = leg.require_nights()
  period.require_open(today)
  require_fit(@berths, boat, leg.berth)

  // A night that's booked gets the same answer as one that isn't released, since other people's
  // stays are private.
  if not @is_free(leg.berth, period) {
    fail error.conflict("The berth isn't free on all of those nights.", code: "not_free")
  }
}

fn require_fit(berths: Berths, boat: BoatSize, name: BerthName) {
  claim succeeds == fits_berth(berths, boat, name)

  berth = error.found(berths.get(name))
  if fit.misfit(boat, berth.space) is some(dimension) {
    fail error.conflict("The boat's {dimension} is too great for this berth.", code: "does_not_fit")
  }
}

spec fn fits_berth(berths: Berths, boat: BoatSize, name: BerthName) -> Bool {
  berths.row(name) is some(berth) and fit.fits(boat, berth.space)
}

fn Stay.require_changeable(self, today: Day) {
  if @cancellation is not none {
    fail error.conflict("That stay is already canceled.", code: "already_canceled")
  }

  if @departure() <= today { fail error.conflict("That stay is over.", code: "stay_over") }
}

// The date is now final if the stay's first night has passed. If not, it's as open as it was.
spec fn closes_only_if_begun(before: State, after: State, stay: Stay, now: Moment) -> Bool {
  today = before.today(now)
  after.closed_before == if stay.arrival() < today { today } else { before.closed_before }
}

// Replaces the stay's boat. The new one needn't fit a berth that the stay has left for good, which
// may have been made smaller since.
pub fn State.correct_boat(edit self, tx: Tx, id: Str, boat: Boat) -> Stay {
  claim succeeds
    == ((old self).stays.row(id) is some(was)
      and (was.visitor == tx.user_id or tx.role == Role.harbormaster.number)
      and was.cancellation is none
      and (old self).today(tx.now) < was.departure()
      and (old self).fits_nights_to_come(boat.size, was, (old self).today(tx.now)))
  claim if succeeds {
    (old self).stays.row(id) is some(was)
      and result == Stay { ..was, boat }
      and @stays.row(id) == some(result)
  }

  claim if succeeds { closes_only_if_begun(old self, self, result, tx.now) }

  // Nobody loses a night or is moved, and every other stay keeps its boat.
  claim every key: (BerthName, Day) { @nights.row(key) == (old self).nights.row(key) }
  claim every other: Text {
    other == id or @stays.row(other) == (old self).stays.row(other)
  }

  var stay = @stay(writer_for(tx), id)  // Those who may see a stay are those who may correct it.
  today = @close_past_if_begun(stay, tx.now)
  stay.require_changeable(today)
  require_fit_to_come(@berths, boat.size, stay.legs, today)

  stay.boat = boat
  @stays.put(id, stay)
  stay
}

spec fn State.fits_nights_to_come(self, boat: BoatSize, stay: Stay, today: Day) -> Bool {
  every night: Day {
    if today <= night and stay.berth_on(night) is some(name) { fits_berth(@berths, boat, name) }
  }
}

// The boat has to fit each leg that has a night to come. This is only given the berths, so that
// privacy.stet can prove that no other stay affects the refusal without looking into the loop.
fn require_fit_to_come(berths: Berths, boat: BoatSize, legs: [Leg], today: Day) {
  claim succeeds == every leg in legs {
    leg.departure <= today or fits_berth(berths, boat, leg.berth)
  }

  // The refusal is that of the first such leg which it doesn't fit.
  claim if fails error.Error(refusal) {
    any at in 0..legs.size {
      (every leg in legs[..at] {
        leg.departure <= today or fits_berth(berths, boat, leg.berth)
      })
        and today < legs[at].departure
        and require_fit(berths, boat, legs[at].berth) fails error.Error(alone)
        and identical(refusal, alone)
    }
  }

  for leg in legs {
    if today < leg.departure { require_fit(berths, boat, leg.berth) }
  }
}

// Frees the stay's nights from tonight on, so it also serves a visitor who leaves early.
pub fn State.cancel(edit self, tx: Tx, id: Str) -> Stay {
  claim succeeds
    == ((old self).stays.row(id) is some(was)
      and (was.visitor == tx.user_id or tx.role == Role.harbormaster.number)
      and was.cancellation is none
      and (old self).today(tx.now) < was.departure())
  claim if succeeds {
    @stays.row(id) == some(result) and result.cancellation is not none
  }

  claim if succeeds { closes_only_if_begun(old self, self, result, tx.now) }

  writer = writer_for(tx)
  var stay = @stay(writer, id)  // Those who may see a stay are those who may cancel it.
  today = @close_past_if_begun(stay, tx.now)
  stay.require_changeable(today)

  by: Role = if writer.has_role(:harbormaster) { :harbormaster } else { :visitor }
  stay.cancellation = Cancellation { on: today, by }
  @stays.put(id, stay)
  set_nights(edit @nights, stay.legs, max(stay.arrival(), today), :free)
  stay
}
