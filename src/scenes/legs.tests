// Stays that move between berths.
import server/scenarios { day, kill, move_clock, start }
import ./helpers {
  BerthSize, chart, column, five_berths, hand_over, harbormaster, legs_json, refusal, register,
  remeasure, Stop, there_and_back, to_and_fro, with_server,
}

with scenarios

const too_short = BerthSize { length: "10" }

test "a stay has 1 to 8 legs, each of which begins when the one before ends, in another berth" {
  with_server(() => {
    _ = five_berths([("A", 1, 10), ("B", 1, 10)])
    vic = register("vic", "visitor")
    bad: List<List<Stop>> = [
      [],
      to_and_fro(9),
      [("A", 1, 2), ("B", 4, 5)],
      [("A", 1, 3), ("B", 2, 5)],
      [("B", 2, 5), ("A", 1, 2)],
      [("A", 1, 2), ("A", 2, 3)],
      [("E", 0, 2), ("Z", 2, 3), ("Z", 3, 4)],
    ]
    for legs in bad { expect refusal(vic.book_legs(legs)) == "400 bad_legs" }

    expect vic.book_legs(to_and_fro(8)).status() == 201
    expect vic.book_legs([("B", 1, 2)]).status() == 201
    expect chart("A") == "XoXoXoXoo" and chart("B") == "XXoXoXoXo"
  })
}

test "a booking has either legs or all of a berth, an arrival and a departure" {
  with_server(() => {
    _ = five_berths([("A", 1, 10)])
    vic = register("vic", "visitor")
    boat = `"boat":{"name":"Tern","length_m":10,"beam_m":3.4,"draft_m":1.8}`
    legs = `"legs":` + legs_json([("A", 1, 2)])
    (berth, arrival, departure) =
      (`"berth":"A"`, `"arrival":"2027-03-01"`, `"departure":"2027-03-02"`)
    for fields in [
      "{legs},{berth}",
      "{legs},{arrival}",
      "{legs},{departure}",
      "{legs},{berth},{arrival},{departure}",
      `"legs":null,` + "{berth},{arrival},{departure}",
      "{berth},{arrival}",
      "{berth},{departure}",
    ] {
      expect refusal(vic.client.post("/stays", "\{{boat},{fields}}")) == "400 bad_request"
    }

    expect vic.client.post("/stays", "\{{boat},{arrival},{departure}}").body
      == `{"error":"bad_request","message":"berth: is needed","field":"berth"}`
    expect chart("A") == "ooooooooo"
  })
}

test "legs are refused as the first that fails would be, and none is booked" {
  with_server(() => {
    holders = five_berths([("A", 1, 4), ("B", 4, 7), ("E", 1, 8)])
    vic = register("vic", "visitor")
    refused: List<(List<Stop>, Text)> = [
      ([("A", 1, 4), ("B", 4, 8)], "409 not_free"),
      ([("A", 1, 4), ("E", 4, 5), ("B", 5, 8)], "409 does_not_fit"),
      ([("A", 1, 5), ("E", 5, 6)], "409 not_free"),
      ([("A", 1, 4), ("Z", 4, 5), ("E", 5, 6)], "404 not_found"),
      ([("A", 0, 4), ("E", 4, 5)], "400 in_the_past"),
      ([("A", 1, 4), ("B", 4, 1098)], "400 too_far_ahead"),
      ([("A", 1, 5), ("B", 5, 1098)], "409 not_free"),
      ([("A", 1, 4), ("E", 4, 4), ("B", 4, 7)], "400 no_nights"),
      ([("A", 1, 4), ("B", 4, 2)], "400 no_nights"),
      ([("A", 1, 5), ("B", 5, 5)], "409 not_free"),
    ]
    for (legs, expected) in refused { expect refusal(vic.book_legs(legs)) == expected }

    expect refusal(holders["A"].book_legs([("A", 1, 4), ("B", 4, 4)])) == "403 wrong_role"
    expect refusal(holders["A"].book_legs([("A", 1, 1), ("B", 1, 4)])) == "400 no_nights"
    expect refusal(holders["A"].book("A", 1, 1)) == "400 no_nights"
    expect [chart("A"), chart("B"), chart("E")] == ["ooo", "...ooo", "ooooooo"]
    expect column(vic.client.get("/stays"), "id") == []
  })
}

test "a stay shows its legs, and is listed once under each of their berths" {
  with_server(() => {
    _ = five_berths([("A", 1, 8), ("B", 1, 8)])
    vic = register("vic", "visitor")
    stay = vic.book_legs(there_and_back)
    expect stay.status() == 201 and stay.text_at("berth") == "A"
    expect stay.text_at("arrival") == "2027-03-01" and stay.text_at("departure") == "2027-03-08"
    expect stay.json_at("legs") == legs_json(there_and_back)
    expect chart("A") == "XXooXXX" and chart("B") == "ooXXooo"

    for reader in [vic.client, harbormaster().client] {
      for query in ["", "?berth=A", "?berth=B"] {
        expect reader.get("/stays{query}").json_at("items") == "[{stay.body}]"
      }

      expect column(reader.get("/stays?berth=C"), "id") == []
    }
  })
}

test "a berth is tied only by the nights that the boat still has in it" {
  with_server(() => {
    holders = five_berths([("A", 1, 8), ("B", 1, 8)])
    expect register("vic", "visitor").book_legs(there_and_back).status() == 201
    expect refusal(holders["A"].take_back("A", 3, 6)) == "409 would_evict"
    expect refusal(holders["B"].take_back("B", 4, 8)) == "409 would_evict"
    expect holders["A"].take_back("A", 3, 5).status() == 204 and chart("A") == "XX..XXX"

    hope = register("hope", "holder")
    move_clock(day * 3)
    for berth in ["A", "B"] {
      expect refusal(remeasure(berth, too_short)) == "409 would_not_fit"
      expect refusal(hand_over(berth, hope)) == "409 would_evict"
    }

    move_clock(day)
    expect refusal(remeasure("A", too_short)) == "409 would_not_fit"
    expect refusal(hand_over("A", hope)) == "409 would_evict"
    expect remeasure("B", too_short).status() == 200 and hand_over("B", hope).status() == 200
  })
}

test "canceling frees the nights from tonight on in every berth, and the legs are still shown" {
  with_server(() => {
    _ = five_berths([("A", 1, 8), ("B", 1, 8)])
    vic = register("vic", "visitor")
    id = vic.book_legs(there_and_back).text_at("id")
    move_clock(day * 3)
    left = vic.cancel(id)
    expect left.text_at("status") == "cut_short"
      and left.json_at("legs") == legs_json(there_and_back)
    expect chart("A") == "XXooooo" and chart("B") == "ooXoooo"

    kill()
    start([])
    expect vic.client.get("/stays/{id}").body == left.body
    expect chart("A") == "XXooooo" and chart("B") == "ooXoooo"
    expect remeasure("A", too_short).status() == 200 and remeasure("B", too_short).status() == 200
  })
}

test "whether a stay is canceled, cut short or over goes by the whole of it" {
  with_server(() => {
    _ = five_berths([("A", 1, 8), ("B", 1, 8)])
    vic = register("vic", "visitor")
    stays: List<List<Stop>> = [
      [("A", 1, 2), ("B", 2, 3)],
      [("B", 1, 2), ("A", 2, 3), ("B", 3, 4)],
      [("A", 3, 4), ("B", 4, 5)],
    ]
    ids = stays.map(legs => vic.book_legs(legs).text_at("id"))
    move_clock(day * 2)
    expect refusal(vic.cancel(ids[0])) == "409 stay_over"
    expect vic.cancel(ids[1]).text_at("status") == "cut_short"
    expect vic.cancel(ids[2]).text_at("status") == "canceled"
  })
}
