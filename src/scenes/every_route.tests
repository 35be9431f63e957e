// These tests find each route by themselves, including any that's added later.
import server/access_test { Customer }
import server/request_search
import server/scenarios
import ./helpers {
  add_berth, booking_json, harbormaster, holder_of, Hull, register, set_time_zone, with_server,
}

// A holder, and a visitor who stays in their berth. There are no `leavers`, since one would have to
// be able to use the staff's routes too. people.tests covers a token that's withdrawn.
fn set_up_customer(name: Str) -> Customer {
  berth = "{name.upper_ascii()}-1"
  (holder, visitor) = (holder_of(berth, "{name} holder"), register("{name} visitor", "visitor"))
  _ = holder.release(berth, 1, 20)
  _ = holder.take_back(berth, 18, 20)
  _ = visitor.search(2, 4)
  _ = visitor.plan(2, 4)
  _ = visitor.cancel(visitor.book(berth, 2, 4).text_at("id"))
  stay = visitor.client.post("/stays", booking_json(berth, 5, 8, boat_name: "{name} boat"))
  _ = visitor.correct(stay.text_at("id"), "{name} boat", Hull { draft: "1.7" })
  next_door = "{name.upper_ascii()}-2"
  _ = add_berth(next_door, holder)
  _ = holder.release(next_door, 1, 20)
  _ = visitor.book_legs([(berth, 9, 11), (next_door, 11, 12)])
  _ = set_time_zone("Europe/Athens")

  Customer {
    people: [holder.client, visitor.client],
    staff: [harbormaster().client],
    staff_only: ["/people/*", "PUT /marina", "POST /berths", "PUT /berths/*", "GET /movements"],
  }
}

// Any visitor may find and book the nights that any holder has released.
fn check_access(set_up: fn(Str) -> Customer) {
  access_test.run(with_server, set_up, [
    :shared_reply("GET /vacancies"),
    :shared_reply("GET /plan"),
    :shared_input("POST /stays", "berth"),
  ])
}

// The test learns what a list shows from the first of `people`, so each role has a turn at that.
test "each route keeps holders apart" with scenarios {
  set_time_limit(5m)
  check_access(set_up_customer)
}

test "each route keeps visitors apart" with scenarios {
  set_time_limit(5m)
  check_access(name => {
    var customer = set_up_customer(name)
    customer.people.reverse()
    customer
  })
}

test "no sequence of requests breaks a rule" (seed: request_search.Seed) with scenarios {
  set_time_limit(5m)
  request_search.run(with_server, seed, set_up_customer)
}
