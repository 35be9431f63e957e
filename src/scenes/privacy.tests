// Each of these plays a scene twice, with one difference in a visitor's stays. Everyone else then
// calls every route, and has to be sent the same bytes both times.
import server/scenarios { anonymous, Reply, TestClient }
import server/two_worlds
import ./helpers { booking_json, holder_of, Hull, register, User, with_server }

with scenarios

// Hal holds A1. Val has stays there on either side of nights 4 and 5, so her lists have pages.
data Marina { hal: User, val: User, vic: User }

fn open_marina(edit worlds: two_worlds.Worlds) -> Marina {
  (hal, val, vic) = (holder_of("A1"), register("val", "visitor"), register("vic", "visitor"))
  _ = hal.release("A1", 1, 12)
  expect val.book("A1", 2, 4).status() == 201 and val.book("A1", 6, 8).status() == 201
  worlds.also_get(["/stays?limit=1", "/stays?limit=1&berth=A1", "/berths/A1/nights?limit=4"])
  Marina { hal, val, vic }
}

fn Marina.outsiders(self) -> List<TestClient> { [@hal.client, @val.client, anonymous()] }

// The requests that a stay on nights 4 and 5 could affect, and that have to be put together right.
fn Marina.probe(self, secret: Reply) {
  for outsider in [copy @val, copy @hal] {
    _ = outsider.correct(secret.text_at("id"), "Tern")
    _ = outsider.correct(secret.text_at("id"), "Whale", Hull { length: "30" })
    _ = outsider.cancel(secret.text_at("id"))
    _ = outsider.search(4, 6)
    _ = outsider.plan(4, 6)
    _ = outsider.book("A1", 4, 5)
    _ = outsider.book_legs([("A1", 5, 6), ("B1", 6, 7)])
    _ = outsider.take_back("A1", 5, 6)
  }
}

// Others can tell that the nights are gone, but nothing more.
test "neither the holder nor another visitor can tell what boat is booked" {
  two_worlds.run(with_server, worlds => {
    marina = open_marina(edit worlds)
    vic = marina.vic.client
    marina.probe(
      worlds.secretly_either(
        owner: vic,
        outsiders: marina.outsiders(),
        () => vic.post("/stays", booking_json("A1", 4, 6, boat_name: "Tern")),
        () => vic.post("/stays", booking_json("A1", 4, 6, Hull { length: "7" }, "Puffin")),
      )
    )
  })
}

test "neither the holder nor another visitor can tell that a boat was corrected" {
  two_worlds.run(with_server, worlds => {
    marina = open_marina(edit worlds)
    id = marina.vic.book("A1", 4, 6).text_at("id")
    marina.probe(worlds.secretly(owner: marina.vic.client, outsiders: marina.outsiders(), () => {
      marina.vic.correct(id, "Puffin", Hull { length: "7" })
    }))
  })
}

test "neither the holder nor another visitor can tell who booked" {
  two_worlds.run(with_server, worlds => {
    (marina, vera) = (open_marina(edit worlds), register("vera", "visitor"))
    marina.probe(
      worlds.secretly_either(
        owner: marina.vic.client,
        outsiders: marina.outsiders(),
        () => marina.vic.book("A1", 4, 6),
        () => vera.book("A1", 4, 6),
      )
    )
  })
}

test "neither the holder nor another visitor can tell that a stay was booked and canceled" {
  two_worlds.run(with_server, worlds => {
    marina = open_marina(edit worlds)
    marina.probe(worlds.secretly(owner: marina.vic.client, outsiders: marina.outsiders(), () => {
      marina.vic.cancel(marina.vic.book("A1", 4, 6).text_at("id"))
    }))
  })
}

test "neither the holder nor another visitor can tell where one stay ends and the next begins" {
  two_worlds.run(with_server, worlds => {
    marina = open_marina(edit worlds)
    marina.probe(
      worlds.secretly_either(
        owner: marina.vic.client,
        outsiders: marina.outsiders(),
        () => marina.vic.book("A1", 4, 6),
        () => {
          _ = marina.vic.book("A1", 4, 5)
          marina.vic.book("A1", 5, 6)
        },
      )
    )
  })
}

test "another visitor can't tell a booked night from one that its holder took back" {
  two_worlds.run(with_server, worlds => {
    Marina { hal, val, vic } = open_marina(edit worlds)
    _ = worlds.secretly_either(
      owner: vic.client,
      outsiders: [val.client, anonymous()],
      () => vic.book("A1", 4, 6),
      () => hal.take_back("A1", 4, 6),
    )
    _ = val.search(4, 6)
    _ = val.plan(4, 6)
    _ = val.book("A1", 4, 6)
    _ = val.correct(val.client.get("/stays").text_at("items.0.id"), "Petrel")
  })
}

test "a holder can't tell that a boat comes from another berth, or returns to theirs" {
  two_worlds.run(with_server, worlds => {
    marina = open_marina(edit worlds)
    _ = holder_of("B1", "hope").release("B1", 1, 12)
    vic = copy marina.vic
    marina.probe(
      worlds.secretly_either(
        owner: vic.client,
        outsiders: marina.outsiders(),
        () => vic.book_legs([("A1", 4, 6), ("B1", 6, 8), ("A1", 8, 9)]),
        () => {
          _ = vic.book("B1", 6, 8)
          _ = vic.book("A1", 8, 9)
          vic.book("A1", 4, 6)
        },
      )
    )
  })
}
