// Who is asking, and what they may see. Routes get every row from these functions or from
// search.stet, and don't test the caller themselves.
part of state

// Only this module can make one, so a route can't ask as someone else. `role` is a Role's number.
pub check Viewer { id: Text, role: Int }

pub fn viewer_for(caller: http.SignedIn<Text>) -> Viewer {
  claim result.id == caller.id and result.role == caller.role

  Viewer { id: caller.id, role: caller.role }
}

// Who a change is for. This comes from `tx` and not from the route, since the rules go by `tx`.
fn writer_for(tx: Tx) -> Viewer { Viewer { id: tx.user_id, role: tx.role } }

fn Viewer.has_role(self, role: Role) -> Bool { @role == role.number }

fn Viewer.require_role(self, role: Role) {
  if not @has_role(role) {
    fail error.forbidden("Only a {role} may do this.", code: "wrong_role")
  }
}

// ## People

// Returns the id and the role of whoever was issued the token that has this hash.
pub fn State.token_owner(self, token_hash: Str) -> (Text, Role)? {
  (id, person) = try @people.find(it => it.token_hash, token_hash)
  (id, person.role)
}

pub fn State.people_page(
  self,
  _staff: http.Staff<Text>,
  paging: Paging,
) -> store.Page<(Text, Person)> {
  paging.page_of(@people.all())
}

// ## Berths

fn Viewer.may_see_berth(self, berth: Berth) -> Bool {
  @has_role(:harbormaster) or berth.holder == @id
}

// Someone else's berth gets 404, as if it didn't exist.
pub fn State.berth(self, viewer: Viewer, name: BerthName) -> Berth {
  claim succeeds
    == (@berths.row(name) is some(found)
      and (found.holder == viewer.id or viewer.role == Role.harbormaster.number))
  claim if succeeds { @berths.row(name) == some(result) }

  berth = error.found(@berths.get(name))
  if not viewer.may_see_berth(berth) { fail error.not_found() }
  berth
}

pub fn State.berths_page(self, viewer: Viewer, paging: Paging) -> store.Page<(BerthName, Berth)> {
  claim if viewer.role != Role.harbormaster.number {
    every item in result.items { item.1.holder == viewer.id }
  }

  if viewer.has_role(:harbormaster) { return paging.page_of(@berths.all()) }
  paging.page_of(@berths.all_with_key(it => it.holder, viewer.id))
}

// ## Nights

// The harbormaster sees every berth, but its nights are for its holder to give.
fn State.require_own_berth(self, viewer: Viewer, name: BerthName) {
  if @berth(viewer, name).holder != viewer.id {
    fail error.forbidden("Only the berth's holder may do this.", code: "wrong_role")
  }
}

// A night as it's shown, without the id of the stay that has it.
pub type NightStatus = free | booked

fn status_of(night: Night) -> NightStatus {
  match night {
    :free => :free
    :booked(_) => :booked
  }
}

// The berth's released nights, from `first` on.
pub fn State.nights_page(
  self,
  viewer: Viewer,
  name: BerthName,
  first: Day,
  paging: Paging,
) -> store.Page<(Day, NightStatus)> {
  // A berth's nights show when its holder is away from home.
  claim if succeeds {
    @is_held_by(name, viewer.id) or viewer.role == Role.harbormaster.number
  }

  _ = @berth(viewer, name)
  nights = @nights.all().under(name).from((name, first))
  nights.page<(Day, NightStatus)>(
    paging.cursor,
    paging.limit,
    ((_, day), night) => (day, status_of(night)),
  )
}

// ## Searches and plans

fn Viewer.require_may_search(self) {
  if not @has_role(:harbormaster) { @require_role(:visitor) }
}

// ## Stays

fn Viewer.may_see_stay(self, stay: Stay) -> Bool { @has_role(:harbormaster) or stay.visitor == @id }

// Someone else's stay gets 404, as if it didn't exist.
pub fn State.stay(self, viewer: Viewer, id: Str) -> Stay {
  claim if succeeds {
    result.visitor == viewer.id or viewer.role == Role.harbormaster.number
  }

  stay = error.found(@stays.get(id))
  if not viewer.may_see_stay(stay) { fail error.not_found() }
  stay
}

// The latest booking comes first. If `berth` is given, stays with no leg there are left out.
pub fn State.stays_page(
  self,
  viewer: Viewer,
  berth: BerthName?,
  paging: Paging,
) -> store.Page<(Text, Stay)> {
  claim if succeeds and viewer.role != Role.harbormaster.number {
    every item in result.items { item.1.visitor == viewer.id }
  }

  if not viewer.has_role(:harbormaster) {
    own = @stays.all_with_key(it => it.visitor, viewer.id).reversed()
    return own.page<(Text, Stay)>(paging.cursor, paging.limit, (id, stay) => {
      if berth is some(name) and not stay.has_leg_in(name) { none } else { (id, stay) }
    })
  }

  name = berth else return paging.page_of(@stays.all().reversed())
  paging.page_of(@stays.all_with_key(it => it.berth, name).reversed())
}

// `from` is none if the boat is arriving, and `to` if it's leaving.
pub data Movement { stay: Text, boat: Boat, from: BerthName?, to: BerthName? }

// The stays whose berth on this day's night isn't that of the night before, latest booking first.
pub fn State.movements_page(
  self,
  _staff: http.Staff<Text>,
  day: Day,
  paging: Paging,
) -> store.Page<Movement> {
  claim every item in result.items {
    @stays.row(item.stay) is some(stay)
      and item.boat == stay.boat
      and item.from == stay.berth_on(day - 1)
      and item.to == stay.berth_on(day)
      and item.from != item.to
  }

  moving = @stays.all_with_key(it => it.moving_day, day).reversed()
  moving.page<Movement>(paging.cursor, paging.limit, (id, stay) => Movement {
    stay: id,
    boat: stay.boat,
    from: stay.berth_on(day - 1),
    to: stay.berth_on(day),
  })
}
