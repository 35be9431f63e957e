import server/scenarios
import ./helpers {
  add_berth, BerthSize, column, five_berths, holder_of, Hull, plan_json, refusal, register,
  with_server,
}

test "a berth is offered only if every night is released" with scenarios {
  with_server(() => {
    (hal, vic) = (holder_of("A1"), register("vic", "visitor"))
    _ = hal.release("A1", 3, 6)
    _ = hal.release("A1", 7, 9)
    expect vic.search(3, 6).body
      == `{"items":[{"berth":"A1","length_m":12.00,"width_m":4.00,"depth_m":2.50}]}`
    for (arrival, departure) in [(2, 6), (3, 7), (5, 8)] {
      expect column(vic.search(arrival, departure), "berth") == []
    }
  })
}

test "a boat needs its clearance in each dimension, to the centimeter" with scenarios {
  with_server(() => {
    _ = holder_of("A1").release("A1", 3, 6)
    vic = register("vic", "visitor")
    largest = Hull { length: "11.5", beam: "3.6", draft: "2.2" }
    expect column(vic.search(3, 6, largest), "berth") == ["A1"]
    for hull in [
      Hull { ..largest, length: "11.51" },
      Hull { ..largest, beam: "3.61" },
      Hull { ..largest, draft: "2.21" },
    ] {
      expect column(vic.search(3, 6, hull), "berth") == []
    }
  })
}

test "a search or a plan takes a measurement with zeros after its centimeters" with scenarios {
  with_server(() => {
    _ = five_berths([("B", 3, 6), ("D", 3, 6)])
    vic = register("vic", "visitor")
    padded = Hull { length: "11.500", beam: "3.6000", draft: "2.200" }
    expect column(vic.search(3, 6, padded), "berth") == ["B", "D"]
    expect vic.plan(3, 6, padded).body == plan_json([("B", 3, 6)])
    expect column(vic.search(3, 6, Hull { ..padded, length: "11.510" }), "berth") == ["D"]

    too_fine = Hull { ..padded, length: "11.505" }
    expect vic.search(3, 6, too_fine).status() == 400 and vic.plan(3, 6, too_fine).status() == 400
  })
}

// The drawn measurements are near the limits of what's allowed, or of what fits the usual berth.
type NearLimit = Int where 0 <= it <= 4
type Centimeters = Int where -2 <= it <= 2
type Zeros = Int where 0 <= it <= 30

test "a search, a plan and a booking agree on any measurement, however it's written" (
  near: NearLimit,
  offset: Centimeters,
  zeros: Zeros,
  has_fraction: Bool,
) with scenarios {
  cm = ([0, 220, 360, 1150, 100_000][near] + offset).abs()
  tail = "0".repeat(zeros) + if has_fraction { "1" } else { "" }
  with_server(() => {
    _ = holder_of("A1").release("A1", 3, 6)
    vic = register("vic", "visitor")
    for written in ["{cm / 100}.{(cm % 100).zero_pad(2)}{tail}", "{cm}.0{tail}e-2"] {
      for hull in [Hull { length: written }, Hull { beam: written }, Hull { draft: written }] {
        (found, planned) = (vic.search(3, 6, hull), vic.plan(3, 6, hull))
        booked = vic.book("A1", 3, 6, hull)
        if has_fraction or not (1 <= cm <= 100_000) {
          expect [found.status(), planned.status(), booked.status()] == [400, 400, 400]
          expect "boat.{found.text_at("field")}" == booked.text_at("field")
        } else if booked.status() == 201 {
          expect found.int_at("items.size") == 1 and planned.int_at("legs.size") == 1
          expect vic.cancel(booked.text_at("id")).status() == 200
        } else {
          expect refusal(booked) == "409 does_not_fit"
          expect found.int_at("items.size") == 0 and planned.int_at("legs.size") == 0
        }
      }
    }
  })
}

test "the shortest berth comes first, then the narrowest, the shallowest and the first by name"
    with scenarios {
  with_server(() => {
    hal = register("hal", "holder")
    berths = [
      ("A", "15", "4", "2.5"),
      ("B", "12", "5", "2.5"),
      ("C", "12", "4", "3"),
      ("E", "12", "4", "2.5"),
      ("D", "12", "4", "2.5"),
    ]
    for (name, length, width, depth) in berths {
      _ = add_berth(name, hal, BerthSize { length, width, depth })
      _ = hal.release(name, 3, 6)
    }

    expect column(register("vic", "visitor").search(3, 6), "berth") == ["D", "E", "C", "B", "A"]
  })
}

test "a search is refused if it could never be booked, or comes from a holder" with scenarios {
  with_server(() => {
    vic = register("vic", "visitor")
    expect refusal(vic.search(3, 3)) == "400 no_nights"
    expect refusal(vic.search(0, 3)) == "400 in_the_past"
    expect vic.search(3, 6, Hull { draft: "0" }).status() == 400
    expect vic.search(3, 6, Hull { draft: "2.204" }).status() == 400
    expect refusal(holder_of("A1").search(3, 6)) == "403 wrong_role"
  })
}
