import server/scenarios { day, kill, move_clock, start }
import ./helpers {
  column, deep_and_long_berths, five_berths, harbormaster, march, movements, refusal, register,
  set_time_zone, there_and_back, with_server,
}

with scenarios

// The movements from March 0 to 9, each after its day.
fn diary() -> List<Text> {
  List
    .filled_by(10, date => movements(date).map(moved => "{date}: {moved}"))
    .flat_map(lines => copy lines)
}

test "the harbormaster sees each arrival, change of berth and departure, and nobody else does" {
  with_server(() => {
    (holders, vic) = (five_berths([("A", 1, 8), ("B", 1, 8)]), register("vic", "visitor"))
    stay = vic.book_legs(there_and_back)
    expect diary() == ["1: null to A", "3: A to B", "5: B to A", "8: A to null"]
    expect harbormaster().client.get("/movements").body == """
      \{"items":[\{"stay":"{stay.text_at("id")}","boat":{stay.json_at("boat")},"from":null,"to":"A"}],"next":null}
      """

    for other in [vic.client, holders["A"].client] {
      expect other.get("/movements?date=2027-03-03").status() == 403
    }
  })
}

test "a boat with two stays in a row is listed as arriving, and then as leaving" {
  with_server(() => {
    _ = deep_and_long_berths()
    vic = register("vic", "visitor")
    (first, second) = (vic.book("A", 1, 4).text_at("id"), vic.book("A", 4, 6).text_at("id"))
    expect movements(4) == ["null to A", "A to null"]
    expect column(harbormaster().client.get("/movements?date={march(4)}"), "stay")
      == [second, first]
  })
}

test "nights that were given up by canceling don't count" {
  with_server(() => {
    _ = five_berths([("A", 1, 8), ("B", 1, 8)])
    vic = register("vic", "visitor")
    _ = vic.cancel(vic.book_legs(there_and_back).text_at("id"))
    expect diary() == []

    (moving, staying) = (vic.book_legs(there_and_back), vic.book_legs([("B", 1, 3), ("A", 3, 5)]))
    move_clock(day * 2)
    _ = vic.cancel(staying.text_at("id"))
    move_clock(day)
    _ = vic.cancel(moving.text_at("id"))
    expected: List<Text> = [
      "1: null to B", "1: null to A", "3: B to null", "3: A to B", "4: B to null",
    ]
    expect diary() == expected

    kill()
    start([])
    expect diary() == expected
  })
}

test "movements are paged, latest booking first, and are for the marina's today or any date" {
  with_server(() => {
    _ = five_berths([("A", 1, 8), ("B", 1, 8), ("C", 1, 8), ("D", 1, 8)])
    vic = register("vic", "visitor")
    ids = [vic.book("A", 1, 2), vic.book("B", 1, 3), vic.book("C", 2, 3), vic.book("A", 2, 3)].map(
      stay => stay.text_at("id")
    )
    first = harbormaster().client.get("/movements?date=2027-03-02&limit=2")
    second =
      harbormaster().client.get("/movements?date=2027-03-02&limit=2&cursor={first.text_at("next")}")
    expect column(first, "stay") == [ids[3], ids[2]] and column(second, "stay") == [ids[0]]
    expect second.json_at("next") == "null"

    move_clock(day)
    expect column(harbormaster().client.get("/movements"), "stay") == [ids[3], ids[2], ids[0]]
    _ = set_time_zone("Etc/GMT+12")
    expect column(harbormaster().client.get("/movements"), "stay") == [ids[1], ids[0]]

    for date in ["0000-01-01", "9999-12-31"] {
      expect column(harbormaster().client.get("/movements?date={date}"), "stay") == []
    }

    expect refusal(harbormaster().client.get("/movements?date=2027-02-30")) == "400 bad_request"
  })
}
