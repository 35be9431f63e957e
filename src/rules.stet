// What every change has to keep true. The rules run after each change, which isn't saved if it
// breaks one, and they're also proved for every route.
part of state

pub State is saved_state.Stored {
  fn rules(before: State, after: State, edit tx: Tx) {
    // A new table won't compile until it's listed here.
    State { time_zone, people, berths, nights } = after
    is_harbormaster = tx.role == Role.harbormaster.rank

    kept_time_zone = tx.keeps_rule(
      "only the harbormaster sets the time zone",
      is_harbormaster or time_zone == before.time_zone,
    )
    proved require kept_time_zone

    kept_people = tx.keeps_rule(
      "only the harbormaster registers people and issues tokens",
      people.all_changes(before.people, (_, _, _) => is_harbormaster),
    )
    proved require kept_people

    kept_berths = tx.keeps_rule(
      "only the harbormaster adds or changes a berth",
      berths.all_changes(before.berths, (_, _, _) => is_harbormaster),
    )
    proved require kept_berths

    released_by_holder = nights.all_changes(before.nights, ((name, _), old_night, _) => {
      old_night is not none or before.berths.get(name)?.holder == tx.user_id
    })

    kept_releases = tx.keeps_rule("only a berth's holder releases its nights", released_by_holder)
    proved require kept_releases
  }

  // A token may be withdrawn while a request that used it waits for its turn.
  fn check_caller(self, user: saved_state.AppUser, _now: Moment) {
    token_hash = user.key_hash else return
    if @token_owner(token_hash) is none { fail error.new(401, code: "token_withdrawn") }
  }
}
