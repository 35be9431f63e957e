// The stored data. Its tables are private to this module, which has more parts:
// - access.stet says who may see what.
// - changes.stet has each change that can be made.
// - legs.stet says where a boat is on each night.
// - search.stet finds vacancies and plans, and plan_proofs.stet has the planner's lemmas.
// - rules.stet has what every change must keep true.
// - privacy.stet proves that stays are private.
part access, changes, legs, plan_proofs, privacy, rules, search

import error
import server/http
import server/saved_state { Tx }
import server/store
import ./calendar { Day, Period }
import ./fit { BoatSize, Space }
import ./paging { Paging }

// `number` is what the server library knows a role by. It gives 0 to a change that has no caller,
// so no role has that.
pub table Role | number: Int {
  visitor      | 1
  holder       | 2
  harbormaster | 3
}

pub type Name = Text
  where not it.is_blank() and it.size <= 320, "must not be blank, or over 320 bytes"

// The harbormaster's token is a setting, so nobody is registered with that role.
pub type RegisteredRole = Role where it != :harbormaster, "must be visitor or holder"

// `token_hash` is none once their token has been withdrawn.
pub data Person { name: Name, role: RegisteredRole, token_hash: Text? }

data PersonIndexes { token_hash: store.Index<Text> }

PersonIndexes is store.Indexes<Text, Person> {
  fn add_keys(edit self, _id: Text, person: Person) {
    if person.token_hash is some(hash) { @token_hash.add_unique(hash) }
  }
}

// What's painted on the pontoon, such as B12. There are no small letters, so that one berth can't
// be entered as both B12 and b12, and then be booked under each.
pub type BerthName = Text
  where 1 <= it.size <= 32 and it.bytes.all(byte => byte is 'A'..='Z' | '0'..='9' | '-'),
    "must be 1 to 32 capital letters, digits or hyphens"

// `holder` is a person's id.
pub data Berth { holder: Text, space: Space }

data BerthIndexes { holder: store.Index<Text> }

BerthIndexes is store.Indexes<BerthName, Berth> {
  fn add_keys(edit self, _name: BerthName, berth: Berth) { @holder.add(berth.holder) }
}

type Berths = store.Table<BerthName, Berth, store.InMemory, BerthIndexes>

// A night that a holder has released. One that they haven't has no row. A booked night names its
// stay, and has room for only one.
pub type Night = free | booked(Text)

type Nights = store.Table<(BerthName, Day), Night>

// The keys of a berth's nights from `first` on.
fn nights_from(name: BerthName, first: Day) -> store.Range<(BerthName, Day)> {
  :between((name, first), (name, calendar.last_day))
}

fn nights_in(name: BerthName, period: Period) -> store.Range<(BerthName, Day)> {
  :between((name, period.from), (name, period.until))
}

pub data Boat { name: Name, size: BoatSize }

pub data Cancellation { on: Day, by: Role }

// `visitor` is a person's id, and `legs` are what they booked, even once it's canceled.
pub data Stay { visitor: Text, boat: Boat, legs: Legs, cancellation: Cancellation? = none }

pub Stay is store.Row {
  version = 2
  fn upgrade(take old: StayV1) -> Stay {
    StayV1 { visitor, berth, boat, period, cancellation } = old
    leg = Leg { berth, arrival: period.from, departure: period.until }
    Stay { visitor, boat, legs: [leg], cancellation }
  }
}

// A stay as it was saved before there were legs.
data StayV1 {
  visitor: Text,
  berth: BerthName,
  boat: Boat,
  period: Period,
  cancellation: Cancellation? = none,
}

pub StayV1 is store.Row

pub fn Stay.arrival(self) -> Day { @legs[0].arrival }

pub fn Stay.departure(self) -> Day { @legs[@legs.size - 1].departure }

// The berth that the stay holds on this night. Canceling doesn't give up the nights that are past.
fn Stay.berth_on(self, night: Int) -> BerthName? {
  // Most other claims are in terms of this, so a slip here would change what they all mean. A boat
  // has a berth from the day it arrives, and not on the night of the day it leaves.
  claim if @cancellation is none { (result is not none) == (@arrival() <= night < @departure()) }
  claim if @cancellation is some(canceled) {
    (result is not none) == (@arrival() <= night < min(@departure(), canceled.on))
  }

  claim if result is not none { result == berth_in(@legs, night) }

  if @cancellation is some(cancellation) and cancellation.on <= night { return none }
  berth_in(@legs, night)
}

fn Stay.holds(self, name: BerthName, night: Day) -> Bool { @berth_on(night) == some(name) }

// Whether any leg is in this berth, even one that was canceled.
fn Stay.has_leg_in(self, name: BerthName) -> Bool { @legs.any(leg => leg.berth == name) }

// Whether the stay holds this berth tonight, or on any later night.
fn Stay.is_active_in(self, name: BerthName, today: Day) -> Bool {
  claim result == any night: Day { today <= night and @holds(name, night) }

  @legs.any(leg => @holds(name, max(today, leg.arrival)))
}

// Whether the boat arrives, changes berth or leaves on this day.
fn Stay.moves_on(self, day: Day) -> Bool { @berth_on(day - 1) != @berth_on(day) }

// The days on which it does.
fn Stay.moving_days(self) -> List<Day> {
  claim every day: Day { result.has(day) == @moves_on(day) }

  last = min(@departure(), @cancellation?.on else @departure())
  (@legs.map(leg => leg.arrival) + [last]).filter(day => @moves_on(day))
}

data StayIndexes {
  visitor: store.Index<Text>,
  berth: store.Index<BerthName>,
  moving_day: store.Index<Day>,
}

StayIndexes is store.Indexes<Text, Stay> {
  fn add_keys(edit self, _id: Text, stay: Stay) {
    claim every id: Text {
      @visitor.has(id) == ((old self).visitor.has(id) or id == stay.visitor)
    }

    claim every name: BerthName {
      @berth.has(name) == ((old self).berth.has(name) or stay.has_leg_in(name))
    }

    claim every day: Day {
      @moving_day.has(day) == ((old self).moving_day.has(day) or stay.moves_on(day))
    }

    @visitor.add(stay.visitor)
    for leg in stay.legs { @berth.add(leg.berth) }
    days = stay.moving_days()
    for at, day in days {
      invariant every other: Day {
        @moving_day.has(other) == ((old self).moving_day.has(other) or days[..at].has(other))
      }

      @moving_day.add(day)
    }
  }
}

pub type State {
  pub readonly time_zone: Text = "UTC",
  closed_before: Day = calendar.first_day,  // The nights before this day are past for good.
  people: store.Table<Text, Person, store.InMemory, PersonIndexes> = store.Table(),
  berths: Berths = store.Table(),
  nights: Nights = store.Table(),
  stays: store.Table<Text, Stay, store.InMemory, StayIndexes> = store.Table(),
}

pub State is store.Tables

pub const database = saved_state.Database<State>.new()

// The date at the marina. Nights before it are past, and can't be changed. The clocks can show an
// earlier date than they did, if the time zone changes or the machine's clock is set back, but that
// doesn't bring back a night that's closed.
pub fn State.today(self, now: Moment) -> Day {
  claim result >= @closed_before

  max(calendar.day_at(now, @time_zone), @closed_before)
}

// The stays and the nights agree: a night is booked for a stay exactly when that stay holds it.
// rules.stet proves that every change keeps this true.
spec fn State.is_valid(self) -> Bool {
  every id: Text {
    every key: (BerthName, Day) {
      (@nights.row(key) == some(:booked(id)))
        == (@stays.row(id) is some(stay) and stay.holds(key.0, key.1))
    }
  }
}

// From `today` on, no boat spends a night in a berth that's too small for it.
spec fn State.every_boat_fits(self, today: Day) -> Bool {
  every id: Text {
    every night: Day {
      if @stays.row(id) is some(stay) and today <= night and stay.berth_on(night) is some(name) {
        @berths.row(name) is some(berth) and fit.fits(stay.boat.size, berth.space)
      }
    }
  }
}

// Each released night is of a berth that exists, so a new berth starts with none, and is a night
// that a period can have, so `nights_from` misses none.
spec fn State.nights_are_real(self) -> Bool {
  every key: (BerthName, Day) {
    if @nights.row(key) is not none { @berths.row(key.0) is not none and key.1 < calendar.last_day }
  }
}

// Each released night that could still come was released by its berth's holder: either `user` is
// that holder, or it was already released and the holder is the same.
spec fn holders_gave_nights(before: State, after: State, user: Str) -> Bool {
  every key: (BerthName, Day) {
    if after.closed_before <= key.1 and after.nights.row(key) is not none {
      after.berths.row(key.0) is some(berth)
        and if before.nights.row(key) is none {
          berth.holder == user
        } else {
          before.berths.row(key.0)?.holder == berth.holder
        }
    }
  }
}

pub proof fn new_state_is_valid(today: Day) {
  claim State {}.is_valid() and State {}.every_boat_fits(today) and State {}.nights_are_real()
}

// Every change keeps the first `require` true (rules.stet), and `State.today` meets the second
// whatever the clock and the time zone say.
pub proof fn boats_fit_on_any_date(state: State, today: Day) {
  require state.every_boat_fits(state.closed_before), today >= state.closed_before
  claim state.every_boat_fits(today)
}

pub proof fn no_night_is_shared(
  state: State,
  one_id: Text,
  other_id: Text,
  name: BerthName,
  night: Day,
) {
  require state.is_valid(), one_id != other_id
  claim if state.stays.row(one_id) is some(one) and state.stays.row(other_id) is some(other) {
    not (one.holds(name, night) and other.holds(name, night))
  }

  // The night's one row would have to name both stays.
  prove if state.stays.row(one_id) is some(stay) and stay.holds(name, night) {
    state.nights.row((name, night)) == some(:booked(one_id))
  }
}

// On each night from its arrival to its departure, a confirmed stay has one berth booked and no
// other, and from `today` on its boat fits that berth.
pub proof fn stay_is_whole(state: State, id: Text, today: Day, night: Day) {
  require state.is_valid(), state.every_boat_fits(today)
  claim if state.stays.row(id) is some(stay)
      and stay.cancellation is none
      and stay.arrival() <= night < stay.departure() {
    any leg in stay.legs {
      leg.arrival <= night < leg.departure
        and (every name: BerthName {
          (state.nights.row((name, night)) == some(:booked(id))) == (name == leg.berth)
        })
        and if today <= night {
          state.berths.row(leg.berth) is some(berth) and fit.fits(stay.boat.size, berth.space)
        }
    }
  }
}

// Whether every night of the period is released, and is `night`.
fn State.is_all(self, name: BerthName, period: Period, night: Night) -> Bool {
  claim result == every day in period.from..period.until { @nights.row((name, day)) == some(night) }

  for day in period.from..period.until {
    if @nights.get((name, day)) != some(night) { return false }
  }

  true
}

fn State.is_free(self, name: BerthName, period: Period) -> Bool { @is_all(name, period, :free) }

// The boat fits this berth, which is released and unbooked on every night. A search and a booking
// are each proved to go by this, so they can't disagree.
spec fn State.is_vacant(self, name: BerthName, boat: BoatSize, period: Period) -> Bool {
  @berths.row(name) is some(berth)
    and fit.fits(boat, berth.space)
    and every day in period.from..period.until { @nights.row((name, day)) == some(:free) }
}

// Whether each boat that has a night to come in this berth would fit `space`.
fn State.confirmed_boats_fit(self, name: BerthName, space: Space, today: Day) -> Bool {
  claim result == every id: Text {
    if @stays.row(id) is some(stay) and stay.is_active_in(name, today) {
      fit.fits(stay.boat.size, space)
    }
  }

  @stays.all_with_key(it => it.berth, name).values().all(stay => {
    not stay.is_active_in(name, today) or fit.misfit(stay.boat.size, space) is none
  })
}
