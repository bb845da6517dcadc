// Where doors are along a street, and which numbers they get.

// Lengths are in centimeters, and this is 1,000 km.
const max_length = 100_000_000

pub type Length = Int where 1 <= it <= max_length
