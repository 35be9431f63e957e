import server/scenarios { anonymous, kill, set_disk_fault, start, wait }
import ./helpers { column, holder_of, refusal, register, with_server }

// What the health check says a second from now.
fn health() -> Int {
  wait(1s)
  anonymous().get("/healthz").status()
}

test "the health check fails once a booking can't be saved, until a restart" with scenarios {
  with_server(() => {
    _ = holder_of("A1").release("A1", 1, 9)
    vic = register("vic", "visitor")
    id = vic.book("A1", 1, 4).text_at("id")
    expect refusal(vic.book("A1", 1, 4)) == "409 not_free" and health() == 200

    set_disk_fault(:error)
    expect vic.book("A1", 5, 8).status() == 503 and health() == 503
    expect column(vic.client.get("/stays"), "id") == [id]

    kill()
    set_disk_fault(:ok)
    start([])
    expect health() == 200
  })
}
