import server/scenarios { day, move_clock }
import ./helpers {
  chart, deep_and_long_berths, harbormaster, holder_of, march, refusal, register, with_server,
}

test "a release ends on the morning of its last date, and releases may overlap" with scenarios {
  with_server(() => {
    hal = holder_of("A1")
    expect hal.release("A1", 3, 5).status() == 204
    expect chart("A1") == "..oo"
    expect hal.release("A1", 4, 7).status() == 204
    expect hal.release("A1", 1, 2).status() == 204
    expect chart("A1") == "o.oooo"
  })
}

test "only its holder releases a berth's nights" with scenarios {
  with_server(() => {
    _ = holder_of("A1")
    for other in [holder_of("A10", "hope"), register("vic", "visitor")] {
      expect other.release("A1", 3, 5).status() == 404
      expect other.client.get("/berths/A1/nights").status() == 404
    }

    expect harbormaster().release("A1", 3, 5).status() == 403
    expect chart("A1") == ""
  })
}

test "a release needs at least one night, from tonight to three years ahead" with scenarios {
  with_server(() => {
    hal = holder_of("A1")
    expect refusal(hal.release("A1", 3, 3)) == "400 no_nights"
    expect refusal(hal.release("A1", 5, 3)) == "400 no_nights"
    expect refusal(hal.release("A1", 0, 3)) == "400 in_the_past"
    expect refusal(hal.release("A1", 1, 1098)) == "400 too_far_ahead"
    for dates in [
      `{"from":"2027-04-30","until":"2027-04-31"}`,
      `{"from":"0000-01-01","until":"9999-12-31"}`,
    ] {
      expect hal.client.post("/berths/A1/release", dates).status() == 400
    }

    expect chart("A1") == ""
    expect hal.release("A1", 1, 1097).status() == 204
  })
}

test "a berth's nights are listed in pages, from today unless asked otherwise" with scenarios {
  with_server(() => {
    hal = holder_of("A1")
    _ = hal.release("A1", 1, 6)
    _ = holder_of("A10", "hope").release("A10", 1, 9)
    move_clock(day * 2)

    first = hal.client.get("/berths/A1/nights?limit=2")
    expect first.text_at("items.0.date") == "{march(3)}"
    last = hal.client.get("/berths/A1/nights?limit=2&cursor={first.text_at("next")}")
    expect last.body == `{"items":[{"date":"2027-03-05","status":"free"}],"next":null}`
    expect chart("A1") == "ooooo"
  })
}

test "a cursor keeps its place in its own berth's nights, and gets another's first page"
    with scenarios {
  with_server(() => {
    hal = deep_and_long_berths()
    next = hal.client.get("/berths/A/nights?from={march(5)}&limit=2").text_at("next")
    cases: List<(Text, Int, Text, Int)> = [
      ("A", 5, next, 7),
      ("A", 1, next, 7),
      ("B", 5, next, 5),
      ("A", 5, "nonsense", 5),
    ]
    for (berth, from, cursor, first) in cases {
      page = hal.client.get("/berths/{berth}/nights?from={march(from)}&cursor={cursor}")
      expect page.text_at("items.0.date") == "{march(first)}"
    }
  })
}
