// What a request gets if it has something that its route doesn't take.
import server/scenarios { anonymous }
import ./helpers { chart, column, harbormaster, holder_of, march, register, with_server }

const leave_early = `{"from": "2027-03-11"}`

test "a cancellation that's sent with anything is refused, and costs no night" with scenarios {
  with_server(() => {
    _ = holder_of("A1").release("A1", 7, 14)
    (vic, val) = (register("vic", "visitor"), register("val", "visitor"))
    id = vic.book("A1", 7, 14).text_at("id")
    cancel = "/stays/{id}/cancel"
    for body in [leave_early, `{`, "[]", "null", " ", `{}{}`, "from=2027-03-11"] {
      expect vic.client.post(cancel, body).status() == 400
    }

    expect vic.client.post("{cancel}?from=2027-03-11", "").status() == 400
    expect val.client.post(cancel, leave_early).status() == 400
    expect anonymous().post(cancel, leave_early).status() == 401
    expect vic.client.get("/stays/{id}").text_at("status") == "confirmed"
    expect chart("A1") == "......XXXXXXX"

    expect vic.client.post(cancel, `{}`).status() == 200
  })
}

test "a token is neither replaced nor withdrawn by a request that has a field" with scenarios {
  nothing = each("", `{}`, " \{ }\n")
  with_server(() => {
    vic = register("vic", "visitor")
    token = "/people/{vic.id}/token"
    for method in ["POST", "DELETE"] {
      expect harbormaster().call(method, token, leave_early).status() == 400
      expect vic.client.get("/marina").status() == 200
    }

    expect harbormaster().call("POST", token, nothing).status() == 201
    expect harbormaster().call("DELETE", token, nothing).status() == 204
  })
}

test "a slip in a query is refused, and named" with scenarios {
  (target, field) = each(
    ("/movements?day=2027-03-02", "day"),
    ("/movements?date=", "date"),
    ("/stays?bert=B1", "bert"),
    ("/berths/A1/nights?form=2027-03-03", "form"),
    ("/berths/A1/nights?from=", "from"),
    ("/berths/Z9/nights?from=", "from"),
  )
  with_server(() => {
    _ = holder_of("A1")
    reply = harbormaster().get(target)
    expect reply.status() == 400 and reply.text_at("field") == field
  })
}

test "an empty cursor is the first page, and the health check takes any query" with scenarios {
  with_server(() => {
    _ = holder_of("A1").release("A1", 1, 5)
    id = register("vic", "visitor").book("A1", 2, 4).text_at("id")
    for query in ["date={march(2)}&limit=5&cursor=", "&%64ate={march(2)}&"] {
      expect column(harbormaster().get("/movements?{query}"), "stay") == [id]
    }

    expect anonymous().get("/healthz?x=1").status() == 200
  })
}
