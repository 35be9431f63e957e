import server/scenarios { anonymous, count_writes_containing, kill, start }
import ./helpers { harbormaster, register, with_server, with_token }

const new_visitor = `{"name":"Vera","role":"visitor"}`

test "only the harbormaster registers people" with scenarios {
  with_server(() => {
    expect anonymous().post("/people", new_visitor).status() == 401
    expect with_token("guess", "a-token-that-nobody-issued").post("/people", new_visitor).status()
      == 401
    expect register("hal", "holder").client.post("/people", new_visitor).status() == 403
    expect register("vic", "visitor").client.post("/people", new_visitor).status() == 403
    expect harbormaster().post("/people", new_visitor).text_at("name") == "Vera"
  })
}

test "a person needs a name, and can't be another harbormaster" with scenarios {
  with_server(() => {
    expect harbormaster().post("/people", `{"name":" ","role":"visitor"}`).status() == 400
    expect harbormaster().post("/people", `{"name":"Eve","role":"harbormaster"}`).status() == 400
  })
}

test "a token outlasts a crash, though it's never written to disk" with scenarios {
  with_server(() => {
    token = harbormaster()
      .with_header("idempotency-key", "k")
      .post("/people", new_visitor)
      .text_at("token")
    kill()
    start([])
    expect with_token("vera", token).post("/people", new_visitor).status() == 403
    expect count_writes_containing(token) == 0
  })
}
