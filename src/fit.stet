// The sizes of berths and boats.

// A number of meters, exact to the centimeter.
pub type Length = Decimal(2)

// A measurement of a berth or a boat.
pub type Meters = Length where 0.01 <= it <= 1000

// A berth's usable room. Its depth is that of the water at the lowest tide.
pub data Space { length: Meters, width: Meters, depth: Meters }
