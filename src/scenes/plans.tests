import server/scenarios
import ./helpers {
  column, deep_and_long_berths, five_berths, harbormaster, Hull, plan_json, refusal, register,
  search_query, to_and_fro, with_server,
}

with scenarios

test "a plan moves between berths that the boat fits, unless one berth will do" {
  with_server(() => {
    holders = five_berths([("A", 1, 4), ("B", 3, 8), ("E", 1, 10)])
    vic = register("vic", "visitor")
    expect column(vic.search(1, 8), "berth") == []
    expect vic.plan(1, 8).body == plan_json([("A", 1, 4), ("B", 4, 8)])
    expect vic.plan(1, 10).body == `{"legs":[],"nights_without_berth":["2027-03-08","2027-03-09"]}`

    _ = holders["D"].release("D", 1, 8)
    expect vic.plan(1, 8).body == plan_json([("D", 1, 8)])
  })
}

test "of the plans with the fewest legs, the one in the shortest berths wins, and then by rank" {
  with_server(() => {
    _ = five_berths([("A", 1, 2), ("B", 1, 5), ("C", 3, 8), ("D", 2, 8)])
    expect register("vic", "visitor").plan(1, 8).body == plan_json([("B", 1, 5), ("C", 5, 8)])
  })
}

test "a plan has at most 8 legs, and can be booked" {
  with_server(() => {
    _ = five_berths(to_and_fro(9))
    vic = register("vic", "visitor")
    expect vic.plan(1, 10).body == plan_json([])
    expect refusal(vic.book_legs(to_and_fro(9))) == "400 bad_legs"
    expect vic.plan(1, 9).body == plan_json(to_and_fro(8))
    expect vic.book_legs(to_and_fro(8)).status() == 201
    expect vic.plan(7, 10).body == plan_json([], [7, 8])
  })
}

test "a plan is refused as a search is" {
  with_server(() => {
    (hal, vic) = (copy five_berths([("A", 1, 4)])["A"], register("vic", "visitor"))
    for (arrival, departure) in [(3, 3), (0, 3), (1, 1098)] {
      for user in [copy vic, copy hal] {
        refused = user.plan(arrival, departure)
        expect refusal(refused) == refusal(user.search(arrival, departure))
      }
    }

    expect vic.plan(1, 3, Hull { draft: "0" }).status() == 400
    expect refusal(hal.plan(1, 3)) == "403 wrong_role"
    expect harbormaster().plan(1, 3).body == plan_json([("A", 1, 3)])
  })
}

test "a holder's search or plan gets 400 for an unknown field or no nights, before its 403" {
  path = each("/vacancies", "/plan")
  with_server(() => {
    hal = deep_and_long_berths()
    expect refusal(hal.client.get("{path}?{search_query(1, 4)}")) == "403 wrong_role"

    limited = hal.client.get("{path}?{search_query(1, 4)}&limit=5")
    expect refusal(limited) == "400 unknown_name" and limited.text_at("field") == "limit"
    expect refusal(hal.client.get("{path}?{search_query(1, 1)}")) == "400 no_nights"
  })
}
