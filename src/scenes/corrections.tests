// Correcting the boat on a stay.
import server/scenarios { day, kill, move_clock, Reply, start }
import ./helpers {
  boat_json, chart, column, deep_and_long_berths, harbormaster, holder_of, Hull, march, movements,
  refusal, register, set_depth, Stop, User, with_server,
}

with scenarios

const petrel = Hull { length: "9.5", beam: "3.2", draft: "1.6" }

// Hal holds A and Hope holds B. `booked` is the reply to Vic's booking, and `id` is its stay's.
data Marina { hal: User, hope: User, vic: User, id: Text, booked: Reply }

// It's the last day of February, and Vic has booked Tern into A for March 1 to 4, and B for 4 to 8.
fn open_marina() -> Marina {
  move_clock(-day)
  (hal, hope, vic) = (holder_of("A"), holder_of("B", "hope"), register("vic", "visitor"))
  expect hal.release("A", 1, 12).status() == 204 and hope.release("B", 1, 12).status() == 204
  booked = vic.book_legs([("A", 1, 4), ("B", 4, 8)])
  Marina { hal, hope, vic, id: booked.text_at("id"), booked }
}

fn shown(id: Str) -> Reply { harbormaster().client.get("/stays/{id}") }

test "a correction changes only the boat, and survives a restart" {
  with_server(() => {
    Marina { hope, vic, id, booked, .. } = open_marina()
    corrected = vic.correct(id, "Petrel", petrel)
    expect corrected.status() == 200 and corrected.text_at("status") == "confirmed"
    expect corrected.body == booked.body.replace(
      `{"name":"Tern","length_m":10.00,"beam_m":3.40,"draft_m":1.80}`,
      `{"name":"Petrel","length_m":9.50,"beam_m":3.20,"draft_m":1.60}`,
    )
    expect corrected.text_at("boat.name") == "Petrel"

    kill()
    start([])
    expect vic.client.get("/stays/{id}").body == corrected.body
    expect chart("A") == "XXXoooooooo" and chart("B") == "oooXXXXoooo"
    expect refusal(hope.take_back("B", 4, 5)) == "409 would_evict"
  })
}

test "a stay that the harbormaster corrects keeps its visitor and its place, and no other changes" {
  with_server(() => {
    Marina { vic, id, .. } = open_marina()
    second = vic.book("A", 10, 12)
    corrected = harbormaster().correct(id, "Tern", Hull { draft: "1.75" })
    expect corrected.status() == 200 and corrected.text_at("visitor") == vic.id
    expect corrected.json_at("boat.draft_m") == "1.75" and second.json_at("boat.draft_m") == "1.80"
    for reader in [vic.client, harbormaster().client] {
      for query in ["", "?berth=A"] {
        expect reader.get("/stays{query}").json_at("items") == "[{second.body},{corrected.body}]"
      }
    }
  })
}

test "a correction during a stay shows in all of its movements, and adds none" {
  with_server(() => {
    Marina { vic, id, .. } = open_marina()
    move_clock(day * 5)
    corrected = vic.correct(id, "Arctic Tern")
    expect [1, 4, 5, 8].map(movements) == [["null to A"], ["A to B"], [], ["B to null"]]
    for date in [1, 4, 8] {
      expect column(harbormaster().client.get("/movements?date={march(date)}"), "boat.name")
        == ["Arctic Tern"]
    }

    again = vic.correct(id, "Arctic Tern")
    expect again.status() == 200 and again.body == corrected.body
  })
}

test "correcting someone else's stay gets 404, as an unknown one does" {
  with_server(() => {
    Marina { hal, id, booked, .. } = open_marina()
    for other in [register("val", "visitor"), hal] {
      expect refusal(other.correct(id, "Petrel", petrel)) == "404 not_found"
    }

    expect refusal(harbormaster().correct("unknown", "Petrel", petrel)) == "404 not_found"
    expect shown(id).body == booked.body
  })
}

test "a correction that can't be read gets 400, whoever sends it" {
  with_server(() => {
    Marina { hal, vic, id, booked, .. } = open_marina()
    bodies: List<Text> = [
      `{"name":"Petrel","length_m":9.5,"beam_m":3.2}`,
      boat_json(petrel, " "),
      boat_json(Hull { length: "9.505" }, "Petrel"),
    ]
    for body in bodies {
      for sender in [vic.client, hal.client] {
        expect refusal(sender.put("/stays/{id}/boat", body)) == "400 bad_request"
        expect refusal(sender.put("/stays/unknown/boat", body)) == "400 bad_request"
      }
    }

    expect shown(id).body == booked.body
  })
}

test "a boat can be corrected until the day before its departure" {
  with_server(() => {
    Marina { vic, id, .. } = open_marina()
    move_clock(day * 7)
    expect vic.correct(id, "Petrel", petrel).status() == 200
    move_clock(day)
    expect refusal(vic.correct(id, "Tern")) == "409 stay_over"
    expect refusal(vic.correct(id, "Whale", Hull { length: "30" })) == "409 stay_over"
    expect shown(id).text_at("boat.name") == "Petrel"
  })
}

test "a corrected stay can be canceled, and a canceled one can't be corrected" {
  with_server(() => {
    Marina { hal, vic, id, .. } = open_marina()
    expect vic.correct(id, "Petrel", petrel).status() == 200
    move_clock(day * 2)
    left = vic.cancel(id)
    expect left.text_at("status") == "cut_short" and left.text_at("boat.name") == "Petrel"
    expect chart("A") == "Xoooooooooo" and chart("B") == "ooooooooooo"
    expect refusal(vic.correct(id, "Tern")) == "409 already_canceled"
    expect refusal(hal.correct(id, "Tern")) == "404 not_found"

    unused = vic.cancel(vic.book("A", 10, 12).text_at("id"))
    expect unused.text_at("status") == "canceled"
    expect refusal(vic.correct(unused.text_at("id"), "Tern")) == "409 already_canceled"

    move_clock(day * 7)
    expect refusal(vic.correct(id, "Tern")) == "409 already_canceled"
    expect shown(id).body == left.body
  })
}

test "a boat that doesn't fit is refused, even from the harbormaster, and the stay is kept" {
  with_server(() => {
    Marina { vic, id, booked, .. } = open_marina()
    for hull in [Hull { length: "11.51" }, Hull { beam: "3.61" }, Hull { draft: "2.21" }] {
      for sender in [copy vic, harbormaster()] {
        expect refusal(sender.correct(id, "Skua", hull)) == "409 does_not_fit"
      }
    }

    expect shown(id).body == booked.body
    expect chart("A") == "XXXoooooooo" and chart("B") == "oooXXXXoooo"
    expect vic.correct(id, "Skua", Hull { length: "11.5", beam: "3.6", draft: "2.2" }).status()
      == 200
  })
}

fn expect_too_great(dimension: Str, reply: Reply) {
  expect refusal(reply) == "409 does_not_fit"
  expect reply.text_at("message") == "The boat's {dimension} is too great for this berth."
}

test "a correction and a booking each name the first dimension that's too great in the first leg" {
  (first, second, dimension) = each(("A", "B", "length"), ("B", "A", "draft"))
  with_server(() => {
    _ = deep_and_long_berths()
    vic = register("vic", "visitor")
    legs: List<Stop> = [(first, 1, 3), (second, 3, 5)]
    id = vic.book_legs(legs).text_at("id")

    larger = Hull { length: "13", draft: "2.5" }
    expect_too_great(dimension, vic.correct(id, "Tern", larger))
    expect_too_great(dimension, vic.book_legs(legs, larger))
    expect_too_great("beam", vic.book("A", 1, 3, Hull { beam: "3.7", draft: "2.8" }))
  })
}

test "the new boat has to fit a later leg, whose berth then has to go on fitting it" {
  with_server(() => {
    Marina { vic, id, .. } = open_marina()
    expect refusal(set_depth("B", "1.9")) == "409 would_not_fit"
    expect vic.correct(id, "Petrel", petrel).status() == 200
    expect set_depth("B", "1.9").status() == 200
    expect refusal(vic.correct(id, "Tern")) == "409 does_not_fit"

    expect set_depth("B", "2.5").status() == 200
    expect vic.correct(id, "Skua", Hull { draft: "2.2" }).status() == 200
    expect refusal(set_depth("B", "2.49")) == "409 would_not_fit"
  })
}

test "the new boat needn't fit a berth that the stay has left for good" {
  with_server(() => {
    Marina { vic, id, .. } = open_marina()
    skua = Hull { draft: "2.2" }
    expect set_depth("A", "2.1").status() == 200
    move_clock(day * 3)
    expect refusal(vic.correct(id, "Skua", skua)) == "409 does_not_fit"

    move_clock(day)
    expect set_depth("A", "1").status() == 200
    expect vic.correct(id, "Tern").status() == 200
    expect vic.correct(id, "Skua", skua).status() == 200
  })
}

test "a retry gets the first reply, and doesn't undo a later correction" {
  with_server(() => {
    Marina { vic, id, .. } = open_marina()
    first = vic.retrying().correct(id, "Petrel", petrel)
    later = vic.correct(id, "Puffin")
    kill()
    start([])
    retry = vic.retrying().correct(id, "Petrel", petrel)
    expect retry.status() == 200 and retry.body == first.body
    expect shown(id).body == later.body
  })
}
