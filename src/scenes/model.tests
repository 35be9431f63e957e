// Compares the server with a plain model, which is written from README.md and calls none of the
// server's code.
import server/scenarios { day, kill, move_clock, start }
import ./helpers {
  chart, column, hand_over, holder_of, Hull, legs_of, march, movements, plan_json, refusal,
  register, set_depth, set_time_zone, User, with_server,
}

// Few values, so that actions often meet. They're counted from today, so that a long run doesn't
// end up asking only about the past.
type Which = Int where 0 <= it <= 1
type DaysAhead = Int where -1 <= it <= 4
type NightCount = Int where 1 <= it <= 4
data RelativeDates { days_ahead: DaysAhead, nights: NightCount }

// Days are those of March.
data Dates { first: Int, nights: NightCount }

fn RelativeDates.dates(self, today: Int) -> Dates {
  Dates { first: today + @days_ahead, nights: @nights }
}

fn Dates.until(self) -> Int { @first + @nights }
fn Dates.all(self) -> List<Int> { List.filled_by(@nights, at => @first + at) }

// Whether the boat moves to the other berth after each of its nights.
type Moves = (Bool, Bool, Bool)

// A deep boat only fits a deep berth.
type Action =
  | release(Which, RelativeDates)
  | take_back(Which, RelativeDates)
  | book(Which, RelativeDates, is_deep: Bool)
  | book_legs(Which, RelativeDates, moves: Moves, is_deep: Bool)
  | correct(u8, is_deep: Bool)
  | cancel(u8)
  | remeasure(Which, is_deep: Bool)
  | hand_over(Which)
  | next_day
  | set_clock_back
  | switch_time_zone
  | crash

type Actions = List<Action> where 40 <= it.size <= 60

const names: List<Text> = ["A1", "A2"]

data ModelBerth {
  holder: Which,
  is_deep: Bool = true,
  released: Set<Int> = Set.of([1, 2, 3, 4, 5, 6]),
}

// `nights` has the berth for each night.
data ModelStay { id: Text, is_deep: Bool, nights: Map<Int, Which>, is_canceled: Bool = false }

// It's always morning in UTC, and so still the day before in Etc/GMT+12.
data Model {
  utc_day: Int = 1,
  is_west: Bool = false,
  final_day: Int = 0,
  berths: List<ModelBerth>,
  stays: List<ModelStay> = [],
}

fn Model.local_day(self) -> Int {
  if @is_west { @utc_day - 1 } else { @utc_day }
}

fn Model.today(self) -> Int { max(@local_day(), @final_day) }

fn Model.boats_in(self, berth: Which, night: Int) -> Int {
  @stays.count(stay => stay.nights.get(night) == some(berth))
}

fn Model.berths_to_come(self, stay: ModelStay) -> List<Which> {
  stay.nights.keys().filter(night => night >= @today()).filter_map(night => stay.nights.get(night))
}

fn Model.has_a_past_night(self, stay: ModelStay) -> Bool {
  stay.nights.keys().any(night => night < @today())
}

fn Model.can_book(self, berth: Which, dates: Dates, is_deep: Bool) -> Bool {
  (@berths[berth].is_deep or not is_deep)
    and dates
      .all()
      .all(night => @berths[berth].released.has(night) and @boats_in(berth, night) == 0)
}

// The status of a request about these dates.
fn Model.status(self, dates: Dates, is_allowed: Bool, success: Int) -> Int {
  if dates.first < @today() { 400 } else if is_allowed { success } else { 409 }
}

fn Model.chart(self, berth: Which) -> Text {
  var marks = ""
  for night in 1..=(@berths[berth].released.keys().max() else 0) {
    is_released = @berths[berth].released.has(night)
    boats = @boats_in(berth, night)
    expect boats <= (if is_released { 1 } else { 0 })
    marks.add(if boats == 1 { "X" } else if is_released { "o" } else { "." })
  }

  marks
}

fn Model.add_stay(edit self, id: Str, is_deep: Bool, first: Int, berths: [Which]) {
  var nights = Map<Int, Which>()
  for at, berth in berths { nights[first + at] = berth }
  @stays.push(ModelStay { id, is_deep, nights })
}

fn hull_of(is_deep: Bool) -> Hull {
  Hull { draft: if is_deep { "2.2" } else { "1.2" } }
}

// The berths are equally long, and a shallow one ranks first.
fn Model.best_plan(self, dates: Dates, is_deep: Bool) -> Text {
  var ways: List<List<Which>> = [[]], without = List<Int>()
  for night in dates.all() {
    both: List<Which> = [0, 1]
    free = both.filter(berth => @can_book(berth, Dates { first: night, nights: 1 }, is_deep))
    if free.is_empty() { without.push(night) }
    ways = ways.flat_map(way => free.map(berth => way + [berth]))
  }

  plans = ways
    .sorted_by(way => way.map(berth => (@berths[berth].is_deep, berth)))
    .map(way => legs_of(dates.first, way.map(berth => names[berth])))
  plan_json(plans.min_by(legs => legs.size) else [], without)
}

// Latest booking first.
fn Model.movements(self, date: Int) -> List<Text> {
  @stays.reversed().filter_map(stay => {
    (from, to) = (name_or_null(stay.nights.get(date - 1)), name_or_null(stay.nights.get(date)))
    if from == to { none } else { "{from} to {to}" }
  })
}

fn name_or_null(berth: Which?) -> Text {
  if berth is some(at) { names[at] } else { "null" }
}

// Takes the action on both the server and the model, and expects the same answer.
fn Model.play(edit self, action: Action, holders: [User], visitor: User) {
  match action {
    :release(berth, asked) => {
      dates = asked.dates(@today())
      status =
        holders[@berths[berth].holder].release(names[berth], dates.first, dates.until()).status()
      expect status == @status(dates, true, 204)
      if status == 204 { @berths[berth].released.extend(dates.all()) }
    }
    :take_back(berth, asked) => {
      dates = asked.dates(@today())
      status =
        holders[@berths[berth].holder].take_back(names[berth], dates.first, dates.until()).status()
      expect status == @status(dates, dates.all().all(night => @boats_in(berth, night) == 0), 204)
      if status == 204 {
        @berths[berth].released.retain(night => not dates.all().has(night))
      }
    }
    :book(berth, asked, is_deep) => {
      dates = asked.dates(@today())
      hull = hull_of(is_deep)
      if dates.first >= @today() {
        offered = column(visitor.search(dates.first, dates.until(), hull), "berth")
        expect offered.has(names[berth]) == @can_book(berth, dates, is_deep)
      }

      reply = visitor.book(names[berth], dates.first, dates.until(), hull)
      expect reply.status() == @status(dates, @can_book(berth, dates, is_deep), 201)
      if reply.status() == 201 {
        @add_stay(reply.text_at("id"), is_deep, dates.first, List.filled(dates.nights, berth))
      }
    }
    :book_legs(first_berth, asked, moves, is_deep) => {
      dates = asked.dates(@today())
      berths = List<Which>.filled_by(
        dates.nights,
        at => (first_berth + [moves.0, moves.1, moves.2][..at].count(it => it)) % 2,
      )
      is_free = dates.all().all(night => {
        @can_book(berths[night - dates.first], Dates { first: night, nights: 1 }, is_deep)
      })

      if dates.first >= @today() {
        expect visitor.plan(dates.first, dates.until(), hull_of(is_deep)).body
          == @best_plan(dates, is_deep)
      }

      reply =
        visitor.book_legs(legs_of(dates.first, berths.map(berth => names[berth])), hull_of(is_deep))
      expect reply.status() == @status(dates, is_free, 201)
      if reply.status() == 201 { @add_stay(reply.text_at("id"), is_deep, dates.first, berths) }
    }
    :correct(choice, is_deep) => if not @stays.is_empty() {
      at = @stays.size - 1 - Int(choice) % @stays.size
      reply = visitor.correct(@stays[at].id, "Tern", hull_of(is_deep))
      to_come = @berths_to_come(@stays[at])
      if @stays[at].is_canceled {
        expect refusal(reply) == "409 already_canceled"
      } else if to_come.is_empty() {
        expect refusal(reply) == "409 stay_over"
      } else if is_deep and to_come.any(berth => not @berths[berth].is_deep) {
        expect refusal(reply) == "409 does_not_fit"
      } else {
        expect reply.status() == 200
        @stays[at].is_deep = is_deep
        if @has_a_past_night(@stays[at]) { @final_day = @today() }
      }
    }
    :cancel(choice) => if not @stays.is_empty() {
      (at, today) = (@stays.size - 1 - Int(choice) % @stays.size, @today())
      status = visitor.cancel(@stays[at].id).status()
      expect status == if @berths_to_come(@stays[at]).is_empty() { 409 } else { 200 }
      if status == 200 {
        if @has_a_past_night(@stays[at]) { @final_day = today }
        @stays[at].is_canceled = true
      }

      @stays[at].nights.retain((night, _) => night < today)
    }
    :remeasure(berth, is_deep) => {
      status = set_depth(names[berth], if is_deep { "2.5" } else { "1.5" }).status()
      would_ground =
        not is_deep and @stays.any(stay => stay.is_deep and @berths_to_come(stay).has(berth))
      expect status == if would_ground { 409 } else { 200 }
      if status == 200 {
        @berths[berth].is_deep = is_deep
        @final_day = @today()
      }
    }
    :hand_over(berth) => {
      (next, today) = (1 - @berths[berth].holder, @today())
      status = hand_over(names[berth], holders[next]).status()
      is_booked = @stays.any(stay => @berths_to_come(stay).has(berth))
      expect status == if is_booked { 409 } else { 200 }
      if status == 200 {
        @final_day = today
        @berths[berth].holder = next
        @berths[berth].released.retain(night => night < today)
      }
    }
    :next_day => {
      move_clock(day)
      @utc_day += 1
    }

    // A chart starts on March 1, so the date goes back no further than that.
    :set_clock_back => if @local_day() > 1 {
      move_clock(-day)
      @utc_day -= 1
    }
    :switch_time_zone => if @is_west or @local_day() > 1 {
      @is_west = not @is_west
      expect set_time_zone(if @is_west { "Etc/GMT+12" } else { "UTC" }).status() == 200
    }
    :crash => {
      kill()
      start([])
    }
  }
}

test "the server agrees with a plain model of the marina" (actions: Actions) with scenarios {
  set_time_limit(5m)
  with_server(() => {
    (holders, visitor) = ([holder_of("A1"), holder_of("A2", "hope")], register("vic", "visitor"))
    for at, holder in holders { _ = holder.release(names[at], 1, 7) }

    var model = Model { berths: [ModelBerth { holder: 0 }, ModelBerth { holder: 1 }] }
    for action in actions {
      model.play(action, holders, visitor)
      for berth in 0..2 { expect chart(names[berth]) == model.chart(berth) }
      expect visitor.client.get("/marina").text_at("today") == "{march(model.today())}"
    }

    for date in 0..model.utc_day + 10 { expect movements(date) == model.movements(date) }
    for stay in model.stays {
      expect visitor.client.get("/stays/{stay.id}").json_at("boat.draft_m")
        == if stay.is_deep { "2.20" } else { "1.20" }
    }
  })
}
