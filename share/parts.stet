// Part numbers, which tell one design of blade from another.
import ./measures { TypedSerial, tidy_serial }

// One is written and saved just as a serial number is.
pub type TypedPartNumber = TypedSerial

pub fn tidy_part_number(typed: TypedPartNumber?) -> Text? { tidy_serial(try typed) }

// The part numbers that a rotor takes. They're saved once each and in order, so that two lists are
// equal if they mean the same.
pub type PartList = List<Text> where it.size <= 8

// A rotor with no list takes any blade.
pub fn is_taken(part_number: Text?, takes: [Text]) -> Bool {
  claim result == (takes.size == 0 or any listed in takes { part_number == listed })

  takes.is_empty() or (part_number is some(number) and takes.has(number))
}

// As in "FAN-A, FAN-B or FAN-C".
pub fn either_of(takes: [Text]) -> Text {
  if takes.size < 2 { return takes.join("") }
  "{takes[..takes.size - 1].join(", ")} or {takes[takes.size - 1]}"
}

expect either_of(["A"]) == "A" and either_of(["A", "B"]) == "A or B"
expect either_of(["A", "B", "C"]) == "A, B or C"

// What follows "takes".
pub fn describe_list(takes: [Text]) -> Text {
  if takes.is_empty() { "any blade" } else { "only {either_of(takes)}" }
}

pub fn describe_blade(serial: Str, part_number: Text?) -> Text {
  if part_number is some(number) { "{serial} is {number}" } else { "{serial} has no part number" }
}

pub fn parts_that_would_do(takes: [Text]) -> Text {
  "A spare needs the part number {either_of(takes)}."
}
