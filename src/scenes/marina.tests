import server/scenarios { day, kill, move_clock, power_loss, start }
import ./helpers {
  chart, column, five_berths, hand_over, harbormaster, holder_of, Hull, march, refusal, register,
  set_depth, set_time_zone, with_server,
}

// A scene starts on 2027-03-01, just after 09:00 UTC.
test "the date is the one in the marina's time zone" with scenarios {
  with_server(() => {
    vic = register("vic", "visitor")
    expect vic.client.get("/marina").text_at("time_zone") == "UTC"
    expect vic.client.get("/marina").text_at("today") == "2027-03-01"

    expect set_time_zone("Pacific/Honolulu").status() == 200
    kill()
    start([])
    expect vic.client.get("/marina").text_at("today") == "2027-02-28"
    move_clock(1h)
    expect vic.client.get("/marina").text_at("today") == "2027-03-01"
  })
}

test "only the harbormaster sets the time zone, and only to one that exists" with scenarios {
  with_server(() => {
    expect register("hal", "holder").client.put("/marina", `{"time_zone":"UTC"}`).status() == 403
    expect refusal(set_time_zone("Atlantis")) == "400 unknown_time_zone"
  })
}

// The two things that can move the date in either direction.
type Mover = time_zone | clock

// Moves from March 1, when a scene starts, to the day before. That's `march(0)`.
fn Mover.go_back(self) {
  match self {
    :time_zone => expect set_time_zone("Etc/GMT+12").status() == 200
    :clock => move_clock(-day)
  }
}

fn Mover.go_forward(self) {
  match self {
    :time_zone => expect set_time_zone("UTC").status() == 200
    :clock => move_clock(day)
  }
}

fn today() -> Text { harbormaster().client.get("/marina").text_at("today") }

test "a boat's night doesn't come back once its berth has shrunk" with scenarios {
  mover = each(Mover.all)
  with_server(() => {
    mover.go_back()
    _ = holder_of("A1").release("A1", 0, 1)
    expect register("vic", "visitor").book("A1", 0, 1).status() == 201

    mover.go_forward()
    expect set_depth("A1", "1").status() == 200
    power_loss()
    start([])
    mover.go_back()
    expect today() == "{march(1)}"

    // The date only waits for the clocks to catch up.
    move_clock(day)
    expect today() == "{march(1)}"
    move_clock(day)
    expect today() == "{march(2)}"
  })
}

test "a night that the last holder released doesn't come back to the next" with scenarios {
  mover = each(Mover.all)
  with_server(() => {
    mover.go_back()
    expect holder_of("A1").release("A1", 0, 1).status() == 204

    mover.go_forward()
    expect hand_over("A1", register("hope", "holder")).status() == 200
    mover.go_back()
    vic = register("vic", "visitor")
    expect vic.search(0, 1).status() == 400
    expect refusal(vic.book("A1", 0, 1)) == "400 in_the_past"
  })
}

// Otherwise it would hold tonight, and nobody could cancel it.
test "a stay that was cut short doesn't get a night back" with scenarios {
  mover = each(Mover.all)
  with_server(() => {
    mover.go_back()
    (hal, vic) = (holder_of("A1"), register("vic", "visitor"))
    _ = hal.release("A1", 0, 2)
    id = vic.book("A1", 0, 2).text_at("id")

    mover.go_forward()
    expect vic.cancel(id).text_at("status") == "cut_short"
    mover.go_back()
    expect column(hal.client.get("/berths/A1/nights"), "status") == ["free"]
  })
}

test "a corrected boat doesn't get a night back in a berth that it has outgrown" with scenarios {
  mover = each(Mover.all)
  with_server(() => {
    mover.go_back()
    _ = holder_of("A1").release("A1", 0, 1)
    _ = holder_of("B1", "hope").release("B1", 1, 2)
    expect set_depth("A1", "2.1").status() == 200
    vic = register("vic", "visitor")
    id = vic.book_legs([("A1", 0, 1), ("B1", 1, 2)]).text_at("id")

    mover.go_forward()
    expect vic.correct(id, "Skua", Hull { draft: "2.2" }).status() == 200
    mover.go_back()
    expect today() == "{march(1)}"
  })
}

test "a wrong date can be put right, if nothing has relied on it" with scenarios {
  mover = each(Mover.all)
  with_server(() => {
    (hal, vic) = (holder_of("A1"), register("vic", "visitor"))
    _ = hal.release("A1", 1, 4)
    id = vic.book("A1", 1, 2).text_at("id")
    expect refusal(vic.correct(id, "Skua", Hull { draft: "3" })) == "409 does_not_fit"
    expect set_depth("A1", "1").status() == 409
    mover.go_back()
    expect today() == "{march(0)}"
    expect hal.release("A1", 0, 1).status() == 204 and vic.book("A1", 0, 1).status() == 201
  })
}

test "a clock that's a year ahead can be put right after a far-off stay is corrected and canceled"
    with scenarios {
  with_server(() => {
    _ = holder_of("A1").release("A1", 1, 400)
    vic = register("vic", "visitor")
    id = vic.book("A1", 387, 390).text_at("id")
    move_clock(day * 365)
    expect vic.correct(id, "Petrel").status() == 200 and vic.cancel(id).status() == 200

    move_clock(day * -365)
    kill()
    start([])
    expect today() == "{march(1)}"
    expect vic.book("A1", 1, 2).status() == 201
    stay = vic.client.get("/stays/{id}")
    expect stay.text_at("status") == "canceled" and stay.text_at("canceled_on") == "{march(366)}"
    expect vic.book("A1", 387, 390).status() == 201
  })
}

test "a time zone that's a day ahead can be put right after a stay is changed on its first day"
    with scenarios {
  with_server(() => {
    move_clock(5h)
    _ = holder_of("A1").release("A1", 1, 5)
    vic = register("vic", "visitor")
    id = vic.book("A1", 2, 4).text_at("id")
    expect vic.book("A1", 1, 2).status() == 201
    expect set_time_zone("Pacific/Kiritimati").text_at("today") == "{march(2)}"
    expect vic.correct(id, "Tern").status() == 200 and vic.cancel(id).status() == 200

    expect set_time_zone("UTC").text_at("today") == "{march(1)}"
    expect refusal(set_depth("A1", "1")) == "409 would_not_fit"
  })
}

test "correcting or canceling a stay makes the date final once its first night has passed"
    with scenarios {
  change = each("outgrow", "resend", "cancel")
  with_server(() => {
    move_clock(5h)
    _ = five_berths([("B", 1, 9), ("D", 1, 9)])
    vic = register("vic", "visitor")
    id = vic.book_legs([("B", 1, 2), ("D", 2, 4)]).text_at("id")
    later = vic.book("B", 6, 8).text_at("id")
    _ = set_time_zone("Pacific/Kiritimati")
    reply = match change {
      "outgrow" => vic.correct(id, "Tern", Hull { length: "13" })
      "resend" => vic.correct(id, "Tern")
      else => vic.cancel(id)
    }

    expect reply.status() == 200
    expect set_time_zone("UTC").text_at("today") == "{march(2)}"

    // It stays final when a stay that hasn't begun is changed.
    expect vic.correct(later, "Petrel").status() == 200
    expect vic.cancel(later).text_at("canceled_on") == "{march(2)}" and today() == "{march(2)}"
  })
}

test "a holder can take back all that they released, even once the date has gone back"
    with scenarios {
  mover = each(Mover.all)
  with_server(() => {
    hal = holder_of("A1")
    expect hal.release("A1", 1, 1097).status() == 204
    mover.go_back()
    expect hal.take_back("A1", 1, 1097).status() == 204

    mover.go_forward()
    expect refusal(register("vic", "visitor").book("A1", 1096, 1097)) == "409 not_free"
    expect chart("A1") == ""
  })
}
