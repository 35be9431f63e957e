import server/scenarios { day, move_clock }
import ./helpers {
  chart, column, deep_and_long_berths, harbormaster, holder_of, refusal, register, with_server,
}

test "canceled nights are free again, and canceling twice doesn't evict the next visitor"
    with scenarios {
  with_server(() => {
    _ = holder_of("A1").release("A1", 1, 6)
    (vic, val) = (register("vic", "visitor"), register("val", "visitor"))
    id = vic.book("A1", 1, 4).text_at("id")
    expect vic.client.get("/stays/{id}").text_at("status") == "confirmed"

    canceled = vic.cancel(id)
    expect canceled.text_at("status") == "canceled" and canceled.text_at("canceled_by") == "visitor"
    expect chart("A1") == "ooooo"

    expect val.book("A1", 2, 5).status() == 201
    expect refusal(vic.cancel(id)) == "409 already_canceled"
    expect chart("A1") == "oXXXo"
  })
}

test "the harbormaster can cancel a stay, but its holder and other visitors can't" with scenarios {
  with_server(() => {
    (hal, vic) = (holder_of("A1"), register("vic", "visitor"))
    _ = hal.release("A1", 1, 6)
    id = vic.book("A1", 2, 4).text_at("id")
    expect hal.cancel(id).status() == 404 and register("val", "visitor").cancel(id).status() == 404
    expect chart("A1") == "oXXoo"

    expect harbormaster().cancel(id).status() == 200
    expect vic.client.get("/stays/{id}").text_at("canceled_by") == "harbormaster"
    expect hal.take_back("A1", 1, 6).status() == 204
  })
}

test "a visitor who leaves early keeps the nights that are past" with scenarios {
  with_server(() => {
    _ = holder_of("A1").release("A1", 1, 7)
    vic = register("vic", "visitor")
    (over, current) = (vic.book("A1", 1, 2).text_at("id"), vic.book("A1", 2, 6).text_at("id"))
    move_clock(day)
    expect refusal(vic.cancel(over)) == "409 stay_over"

    move_clock(day)
    left = vic.cancel(current)
    expect left.text_at("status") == "cut_short" and left.text_at("canceled_on") == "2027-03-03"
    expect chart("A1") == "XXoooo"
  })
}

test "a stay can still be cut short before its last night" with scenarios {
  with_server(() => {
    _ = holder_of("A1").release("A1", 1, 3)
    vic = register("vic", "visitor")
    id = vic.book("A1", 1, 3).text_at("id")
    move_clock(day)
    expect vic.cancel(id).text_at("status") == "cut_short" and chart("A1") == "Xo"
  })
}

test "retrying a booking that was canceled gets the first reply, and books nothing" with scenarios {
  with_server(() => {
    _ = deep_and_long_berths()
    vic = register("vic", "visitor")
    first = vic.retrying().book("A", 1, 4)
    expect vic.cancel(first.text_at("id")).status() == 200

    retry = vic.retrying().book("A", 1, 4)
    expect retry.status() == 201 and retry.text_at("status") == "confirmed"
    expect retry.body == first.body
    expect column(vic.client.get("/stays"), "status") == ["canceled"]
    expect register("val", "visitor").book("A", 1, 4).status() == 201
  })
}
