import tasks
import server/scenarios { anonymous, kill, served_routes, set_disk_fault, start, wait }
import ./helpers {
  add_berth, column, hand_over, harbormaster, holder_of, Hull, refusal, register, set_depth,
  set_time_zone, with_server,
}

// What the health check says a second from now.
fn health() -> Int {
  wait(1s)
  anonymous().get("/healthz").status()
}

test "the health check fails once a booking can't be saved, until a restart" with scenarios {
  with_server(() => {
    _ = holder_of("A1").release("A1", 1, 9)
    vic = register("vic", "visitor")
    id = vic.book("A1", 1, 4).text_at("id")
    expect refusal(vic.book("A1", 1, 4)) == "409 not_free" and health() == 200

    set_disk_fault(:error)
    expect vic.book("A1", 5, 8).status() == 503 and health() == 503
    expect column(vic.client.get("/stays"), "id") == [id]

    kill()
    set_disk_fault(:ok)
    start([])
    expect health() == 200
  })
}

test "whichever write can't be saved, the health check fails until saving works again"
    with scenarios {
  with_server(() => {
    (hal, hope, vic) = (holder_of("A1"), holder_of("B1", "hope"), register("vic", "visitor"))
    _ = hal.release("A1", 1, 9)
    stay = vic.book("A1", 1, 4).text_at("id")
    writes = served_routes().filter(route => route.0 is not "GET" | "HEAD")
    expect not writes.is_empty()
    for (method, pattern) in writes {
      set_disk_fault(:error)
      reply = match pattern {
        "/marina" => set_time_zone("Europe/Athens")
        "/people" => harbormaster().client.post("/people", `{"name":"val","role":"visitor"}`)
        "/people/:id/token" => harbormaster().client.call(method, "/people/{hope.id}/token", "")
        "/berths" => add_berth("C1", hal)
        "/berths/:name/measurements" => set_depth("A1", "3")
        "/berths/:name/holder" => hand_over("B1", hal)
        "/berths/:name/release" => hal.release("A1", 9, 10)
        "/berths/:name/take-back" => hal.take_back("A1", 8, 9)
        "/stays" => vic.book("A1", 5, 6)
        "/stays/:id/boat" => vic.correct(stay, "Petrel")
        "/stays/:id/cancel" => vic.cancel(stay)
        else => panic("add a request for each new route that writes")
      }

      expect reply.status() == 503 and health() == 503
      wait(10s)
      expect health() == 503

      // A load balancer may send no more writes until the check passes.
      set_disk_fault(:ok)
      expect health() == 200
    }

    expect vic.book("A1", 6, 7).status() == 201
  })
}

test "nothing that callers send makes a failing desk look healthy" with scenarios {
  with_server(() => {
    (hal, vic) = (holder_of("A1"), register("vic", "visitor"))
    _ = hal.release("A1", 1, 9)
    expect vic.retrying().book("A1", 1, 4).status() == 201

    set_disk_fault(:error)
    for _ in 0..3 {
      _ = tasks.all(
        () => vic.book("A1", 5, 8),
        () => vic.retrying().book("A1", 1, 4),
        () => hal.release("A1", 1, 9),
      )
      expect vic.search(5, 8).status() == 200 and health() == 503
    }

    set_disk_fault(:ok)
    expect health() == 200
  })
}

test "no ordinary refusal fails the health check" with scenarios {
  with_server(() => {
    (hal, vic) = (holder_of("A1"), register("vic", "visitor"))
    expect vic.book("A1", 0, 1).status() == 400 and health() == 200
    expect anonymous().post("/stays", "").status() == 401 and health() == 200
    expect hal.book("A1", 1, 2).status() == 403 and health() == 200
    expect vic.cancel("missing").status() == 404 and health() == 200
    expect vic.book("A1", 1, 2, Hull { draft: "9" }).status() == 409 and health() == 200
    expect vic.client.post("/stays", " ".repeat(70_000)).status() == 413 and health() == 200
  })
}
