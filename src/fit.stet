// Whether a boat fits a berth.

// A number of meters, exact to the centimeter.
pub type Length = Decimal(2)

// A measurement of a berth or a boat.
pub type Meters = Length where 0.01 <= it <= 1000

// A berth's usable room. Its depth is that of the water at the lowest tide.
pub data Space { length: Meters, width: Meters, depth: Meters }

pub data BoatSize { length: Meters, beam: Meters, draft: Meters }

// How much larger than the boat a berth has to be: for lines at the bow and the stern, for fenders
// on both sides, and for water under the keel.
pub const clearance = Space { length: 0.50, width: 0.40, depth: 0.30 }

pub type Dimension = length | beam | draft

// Returns the first dimension in which the boat is too large, or none if it fits.
pub fn misfit(boat: BoatSize, space: Space) -> Dimension? {
  claim (result is none) == fits(boat, space)

  // Whatever the clearances are set to, a boat that fits doesn't stick out, scrape or run aground.
  claim if result is none {
    boat.length < space.length and boat.beam < space.width and boat.draft < space.depth
  }

  if boat.length + clearance.length > space.length { return :length }
  if boat.beam + clearance.width > space.width { return :beam }
  if boat.draft + clearance.depth > space.depth { return :draft }
  none
}

// What README.md promises, in centimeters.
pub spec fn fits(boat: BoatSize, space: Space) -> Bool {
  space.length.units - boat.length.units >= 50
    and space.width.units - boat.beam.units >= 40
    and space.depth.units - boat.draft.units >= 30
}
