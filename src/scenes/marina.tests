import server/scenarios { kill, move_clock, start }
import ./helpers { harbormaster, refusal, register, with_server }

// A scene starts on 2027-03-01, just after 09:00 UTC.
test "the date is the one in the marina's time zone" with scenarios {
  with_server(() => {
    vic = register("vic", "visitor")
    expect vic.client.get("/marina").text_at("time_zone") == "UTC"
    expect vic.client.get("/marina").text_at("today") == "2027-03-01"

    expect harbormaster().put("/marina", `{"time_zone":"Pacific/Honolulu"}`).status() == 200
    kill()
    start([])
    expect vic.client.get("/marina").text_at("today") == "2027-02-28"
    move_clock(1h)
    expect vic.client.get("/marina").text_at("today") == "2027-03-01"
  })
}

test "only the harbormaster sets the time zone, and only to one that exists" with scenarios {
  with_server(() => {
    expect register("hal", "holder").client.put("/marina", `{"time_zone":"UTC"}`).status() == 403
    expect refusal(harbormaster().put("/marina", `{"time_zone":"Atlantis"}`))
      == "400 unknown_time_zone"
  })
}
