// The routes for the harbormaster's register of berths.
import json { Json }
import server/http { Created, Reply, Request, Response, SignedIn, Staff }
import ./fit { Meters, Space }
import ./paging { Listing, Paging }
import ./routing { Routes }
import ./state { Berth, BerthName, database, viewer_for }

pub fn add_routes(edit routes: any Routes of Text) {
  routes.add_write("POST /berths", add)
  routes.add_read("GET /berths", list)
  routes.add_read("GET /berths/:name", show)
  routes.add_write("PUT /berths/:name/measurements", remeasure)
  routes.add_write("PUT /berths/:name/holder", hand_over)
}

// A berth as it's sent and shown.
data BerthJson is Json {
  name: BerthName,
  holder: Text,
  length_m: Meters,
  width_m: Meters,
  depth_m: Meters,
}

fn view(name: BerthName, berth: Berth) -> BerthJson {
  Space { length, width, depth } = berth.space
  BerthJson { name, holder: berth.holder, length_m: length, width_m: width, depth_m: depth }
}

fn add(caller: Staff<Text>, request: Request, new: BerthJson) -> Response {
  space = Space { length: new.length_m, width: new.width_m, depth: new.depth_m }
  berth = Berth { holder: new.holder, space }
  database.write(request, caller, (state, tx) => {
    state.add_berth(tx, new.name, berth)
    Created(view(new.name, berth)).respond()
  })
}

fn list(caller: SignedIn<Text>, request: Request, paging: Paging) -> Listing<BerthJson> {
  page = database.read(request, state => state.berths_page(viewer_for(caller), paging))
  Listing { items: page.items.map(((name, berth)) => view(name, berth)), next: page.next }
}

fn show(caller: SignedIn<Text>, request: Request, name: BerthName) -> BerthJson {
  view(name, database.read(request, state => state.berth(viewer_for(caller), name)))
}

data Measurements is Json { length_m: Meters, width_m: Meters, depth_m: Meters }

fn remeasure(
  caller: Staff<Text>,
  request: Request,
  name: BerthName,
  new: Measurements,
) -> Response {
  space = Space { length: new.length_m, width: new.width_m, depth: new.depth_m }
  database.write(request, caller, (state, tx) => {
    http.json_of(200, view(name, state.remeasure(tx, name, space)))
  })
}

data NewHolder is Json { holder: Text }

fn hand_over(caller: Staff<Text>, request: Request, name: BerthName, new: NewHolder) -> Response {
  database.write(request, caller, (state, tx) => {
    http.json_of(200, view(name, state.hand_over(tx, name, new.holder)))
  })
}
