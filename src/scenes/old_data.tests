import server/scenarios { as_user, kill, start }
import ./helpers { chart, column, harbormaster, movements, refusal, User, with_server_on }

// The release before legs saved this. Hal has released March 1 to 8 of berth A. Vic booked 5 to 7
// and canceled, and then booked 1 to 4.
const before_legs: [u8] = embed "golden/before_legs.state"

fn sign_in_again(name: Str, id: Str) -> User {
  reply = harbormaster().client.post("/people/{id}/token", "")
  User { id, client: as_user(name).with_login(reply) }
}

test "a stay that was saved before there were legs has one, and still holds its nights"
    with scenarios {
  with_server_on([("data/state.1", before_legs)], () => {
    people = column(harbormaster().client.get("/people"), "id")
    (hal, vic) = (sign_in_again("hal", people[0]), sign_in_again("vic", people[1]))
    stays = harbormaster().client.get("/stays?berth=A")
    expect column(stays, "status") == ["confirmed", "canceled"]
    expect stays.json_at("items.0.legs")
      == `[{"berth":"A","arrival":"2027-03-01","departure":"2027-03-04"}]`
    expect stays.json_at("items.1.legs")
      == `[{"berth":"A","arrival":"2027-03-05","departure":"2027-03-07"}]`
    expect refusal(hal.take_back("A", 1, 4)) == "409 would_evict" and chart("A") == "XXXoooo"
    expect [1, 4, 5, 7].map(movements) == [["null to A"], ["A to null"], [], []]

    expect vic.cancel(stays.text_at("items.0.id")).status() == 200
    kill()
    start([])
    expect column(vic.client.get("/stays"), "status") == ["canceled", "canceled"]
    expect chart("A") == "ooooooo" and hal.take_back("A", 1, 4).status() == 204
  })
}
