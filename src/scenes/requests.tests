// What a request gets if it has something that its route doesn't take.
import server/scenarios { anonymous, served_routes, stored_rows }
import ./helpers {
  booking_json, legs_booking_json, refusal, chart, column, harbormaster, holder_of, march, register,
  with_server,
}

const leave_early = `{"from": "2027-03-11"}`

test "a cancellation that's sent with anything is refused, and costs no night" with scenarios {
  with_server(() => {
    _ = holder_of("A1").release("A1", 7, 14)
    (vic, val) = (register("vic", "visitor"), register("val", "visitor"))
    id = vic.book("A1", 7, 14).text_at("id")
    cancel = "/stays/{id}/cancel"
    for body in [leave_early, `{`, "[]", "null", " ", `{}{}`, "from=2027-03-11"] {
      expect vic.client.post(cancel, body).status() == 400
    }

    expect vic.client.post("{cancel}?from=2027-03-11", "").status() == 400
    expect val.client.post(cancel, leave_early).status() == 400
    expect anonymous().post(cancel, leave_early).status() == 401
    expect vic.client.get("/stays/{id}").text_at("status") == "confirmed"
    expect chart("A1") == "......XXXXXXX"

    expect vic.client.post(cancel, `{}`).status() == 200
  })
}

test "a token is neither replaced nor withdrawn by a request that has a field" with scenarios {
  nothing = each("", `{}`, " \{ }\n")
  with_server(() => {
    vic = register("vic", "visitor")
    token = "/people/{vic.id}/token"
    for method in ["POST", "DELETE"] {
      expect harbormaster().client.call(method, token, leave_early).status() == 400
      expect vic.client.get("/marina").status() == 200
    }

    expect harbormaster().client.call("POST", token, nothing).status() == 201
    expect harbormaster().client.call("DELETE", token, nothing).status() == 204
  })
}

test "a slip in a query is refused, and named" with scenarios {
  (target, field) = each(
    ("/movements?day=2027-03-02", "day"),
    ("/movements?date=", "date"),
    ("/stays?bert=B1", "bert"),
    ("/berths/A1/nights?form=2027-03-03", "form"),
    ("/berths/A1/nights?from=", "from"),
    ("/berths/Z9/nights?from=", "from"),
  )
  with_server(() => {
    _ = holder_of("A1")
    reply = harbormaster().client.get(target)
    expect reply.status() == 400 and reply.text_at("field") == field
  })
}

test "an empty cursor is the first page, and the health check takes any query" with scenarios {
  with_server(() => {
    _ = holder_of("A1").release("A1", 1, 5)
    id = register("vic", "visitor").book("A1", 2, 4).text_at("id")
    for query in ["date={march(2)}&limit=5&cursor=", "&%64ate={march(2)}&"] {
      expect column(harbormaster().client.get("/movements?{query}"), "stay") == [id]
    }

    expect anonymous().get("/healthz?x=1").status() == 200
  })
}

// Calls `check` with the method and a path of each route but the health check, including any that's
// added later, and expects nothing to be saved. Each path is tried with real rows and missing ones.
fn for_every_route(check: fn(Str, Str)) {
  with_server(() => {
    _ = holder_of("A1").release("A1", 1, 5)
    vic = register("vic", "visitor")
    stay = vic.book("A1", 2, 4).text_at("id")
    (routes, rows) = (served_routes().filter(route => route.1 != "/healthz"), stored_rows())
    expect not routes.is_empty()
    for (method, pattern) in routes {
      id = if pattern.starts_with("/people") { copy vic.id } else { copy stay }
      check(method, pattern.replace(":name", "A1").replace(":id", id))
      check(method, pattern.replace(":name", "Z9").replace(":id", "missing"))
    }

    expect stored_rows() == rows
  })
}

test "every route names an unknown field in a query or a body, once the caller has signed in"
    with scenarios {
  (query, body) = each(("?colour=red", ""), ("?colour", ""), ("", `{"colour":"red"}`))
  for_every_route((method, path) => {
    reply = harbormaster().client.call(method, path + query, body)
    expect refusal(reply) == "400 unknown_name" and reply.text_at("field") == "colour"
    expect anonymous().call(method, path + query, body).status() == 401
  })
}

// A route either doesn't take the field, or reads it and finds it empty. None may pass over it.
test "every route names an empty query field, even one that another route takes" with scenarios {
  field =
    each("arrival", "beam_m", "berth", "date", "departure", "draft_m", "from", "length_m", "limit")
  search = ["arrival={march(1)}", "departure={march(2)}", "length_m=9", "beam_m=3", "draft_m=1"]
  rest = search.filter(pair => not pair.starts_with(field)).join("&")
  for_every_route((method, path) => {
    is_search = path == "/vacancies" or path == "/plan"
    query = if is_search { "{rest}&{field}=" } else { "{field}=" }
    reply = harbormaster().client.call(method, "{path}?{query}", "")
    expect reply.status() == 400 and reply.text_at("field") == field
  })
}

test "an unknown field inside a booking is refused too" with scenarios {
  with_server(() => {
    _ = holder_of("A1").release("A1", 1, 3)
    vic = register("vic", "visitor")
    in_boat = booking_json("A1", 1, 3).replace(`"name"`, `"crew":2,"name"`)
    in_leg = legs_booking_json([("A1", 1, 3)]).replace(`"berth"`, `"crew":2,"berth"`)
    for body in [in_boat, in_leg] {
      expect refusal(vic.client.post("/stays", body)) == "400 unknown_name"
    }

    expect chart("A1") == "oo"
  })
}

test "a route that's only for the harbormaster refuses others first, whatever they send"
    with scenarios {
  with_server(() => {
    vic = register("vic", "visitor")
    expect vic.client.get("/movements?day=2027-03-02").status() == 403
    expect vic.client.post("/people/{vic.id}/token", leave_early).status() == 403
  })
}

test "every list takes a cursor and a limit, by GET or HEAD" with scenarios {
  with_server(() => {
    _ = holder_of("A1")
    for list in ["/people", "/berths", "/berths/A1/nights", "/stays", "/movements"] {
      for method in ["GET", "HEAD"] {
        expect harbormaster().client.call(method, "{list}?cursor=&limit=1", "").status() == 200
      }
    }
  })
}
