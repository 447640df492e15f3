// A festival's number, which is its town's seed.

const last_number = 9999

pub type Festival = Int where 1 <= it <= last_number

pub const first: Festival = 1

// The festival that an address asks for, given its parameter.
pub fn asked_for(parameter: Str?) -> Festival {
  number = parameter?.parse_digits(10) else return first
  Festival.of(number) else first
}

pub fn after(festival: Festival) -> Festival {
  claim result == (if festival == 9999 { 1 } else { festival + 1 })

  Festival.of(festival + 1) else first
}
