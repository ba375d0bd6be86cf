// Part numbers, which tell one design of blade from another.
import ./measures { TypedSerial, tidy_serial }

// One is written and saved just as a serial number is.
pub type TypedPartNumber = TypedSerial

pub fn tidy_part_number(typed: TypedPartNumber?) -> Text? { tidy_serial(try typed) }
