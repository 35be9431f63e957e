import tasks
import server/scenarios {
  anonymous, as_user, count_writes_containing, kill, Reply, set_disk_fault, start, wait,
}
import ./helpers {
  chart, column, harbormaster, holder_of, refusal, register, User, with_server, with_token,
}

const new_visitor = `{"name":"Vera","role":"visitor"}`

test "only the harbormaster registers people" with scenarios {
  with_server(() => {
    expect anonymous().post("/people", new_visitor).status() == 401
    expect with_token("guess", "a-token-that-nobody-issued").post("/people", new_visitor).status()
      == 401
    expect register("hal", "holder").client.post("/people", new_visitor).status() == 403
    expect register("vic", "visitor").client.post("/people", new_visitor).status() == 403
    expect harbormaster().client.post("/people", new_visitor).text_at("name") == "Vera"
  })
}

test "a person needs a name, and can't be another harbormaster" with scenarios {
  with_server(() => {
    expect harbormaster().client.post("/people", `{"name":" ","role":"visitor"}`).status() == 400
    expect harbormaster().client.post("/people", `{"name":"Eve","role":"harbormaster"}`).status()
      == 400
  })
}

test "a token outlasts a crash, though it's never written to disk" with scenarios {
  with_server(() => {
    token = harbormaster().retrying().client.post("/people", new_visitor).text_at("token")
    kill()
    start([])
    expect with_token("vera", token).post("/people", new_visitor).status() == 403
    expect count_writes_containing(token) == 0
  })
}

test "retrying a registration shows no token, and registers nobody" with scenarios {
  with_server(() => {
    first = harbormaster().retrying().client.post("/people", new_visitor)
    expect first.status() == 201

    retry = harbormaster().retrying().client.post("/people", new_visitor)
    expect refusal(retry) == "409 already_done"
    expect not retry.body.contains(`"token"`) and not retry.contains(first.text_at("token"))
    expect column(harbormaster().client.get("/people"), "name") == ["Vera"]
  })
}

test "a token stops working once it's replaced or withdrawn" with scenarios {
  with_server(() => {
    vic = register("vic", "visitor")
    replaced = as_user("vic").with_login(harbormaster().client.post("/people/{vic.id}/token", ""))

    // Someone who is signed in gets 403 here, and a stranger gets 401.
    expect vic.client.get("/people").status() == 401
    expect replaced.get("/people").status() == 403

    expect harbormaster().client.delete("/people/{vic.id}/token").status() == 204
    expect replaced.get("/people").status() == 401
    expect harbormaster().client.get("/people").json_at("items.0.has_token") == "false"
    expect harbormaster().client.post("/people/nobody/token", "").status() == 404
  })
}

type Revocation = withdraw | replace

// The disk is slow, so `write` signs in while the old token still works, and then waits behind the
// change that revokes it.
fn write_during(revocation: Revocation, user: User, write: concurrent fn() -> Reply) -> Reply {
  path = "/people/{user.id}/token"
  set_disk_fault(:slow(2s))
  (revoked, written) = tasks.all(
    () => match revocation {
      :withdraw => harbormaster().client.delete(path).status() == 204
      :replace => harbormaster().client.post(path, "").status() == 201
    },
    () => {
      wait(1s)
      write()
    },
  )

  set_disk_fault(:ok)
  expect revoked
  written
}

// Sign-in refuses with another code, so `token_withdrawn` shows that the write got past it.
test "a write that's waiting when its token is withdrawn or replaced saves nothing" with scenarios {
  revocation = each(Revocation.all)
  with_server(() => {
    (hal, vic, val) = (holder_of("A1"), register("vic", "visitor"), register("val", "visitor"))
    _ = hal.release("A1", 1, 6)
    vals = val.book("A1", 1, 2).text_at("id")

    expect refusal(write_during(revocation, vic, () => vic.book("A1", 2, 4)))
      == "401 token_withdrawn"
    expect refusal(write_during(revocation, val, () => val.cancel(vals))) == "401 token_withdrawn"
    expect refusal(write_during(revocation, hal, () => hal.take_back("A1", 4, 6)))
      == "401 token_withdrawn"
    expect chart("A1") == "Xoooo"
    expect harbormaster().client.get("/stays").int_at("items.size") == 1
  })
}

test "a write that's waiting when someone else's token is withdrawn is saved" with scenarios {
  with_server(() => {
    (hal, vic) = (holder_of("A1"), register("vic", "visitor"))
    _ = hal.release("A1", 1, 6)
    expect write_during(:withdraw, hal, () => vic.book("A1", 2, 4)).status() == 201
    expect chart("A1") == "oXXoo"
  })
}

test "people are listed in pages, in the order that they were registered" with scenarios {
  with_server(() => {
    for name in ["cy", "al", "bo"] { _ = register(name, "holder") }
    first = harbormaster().client.get("/people?limit=2")
    expect first.text_at("items.0.name") == "cy" and first.text_at("items.1.name") == "al"

    last = harbormaster().client.get("/people?limit=2&cursor={first.text_at("next")}")
    expect last.text_at("items.0.name") == "bo" and last.json_at("next") == "null"
  })
}
