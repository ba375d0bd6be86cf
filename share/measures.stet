// Serial numbers, weights and tolerances, which the server and the page both use.
import unicode

// These are exact, so rounding never decides whether two blades match.
pub type Grams = Decimal(2)

// A form shows the message that follows each `where`.
pub type Weight = Grams where 0 < it <= 100_000, "Enter a weight from 0.01 to 100,000 grams."

// A serial number as someone types it. It's saved in the form that `tidy_serial` gives.
pub type TypedSerial = Text
  where is_serial(it.trim()),
    "Enter up to 32 letters, digits and the marks - . / _, starting with a letter or a digit."

const serial_marks = ascii_set("-./_")

fn is_serial(text: Str) -> Bool {
  first = text.bytes.first() else return false
  text.size <= 32
    and is_letter_or_digit(first)
    and text.bytes.all(byte => is_letter_or_digit(byte) or serial_marks.has(byte))
}

fn is_letter_or_digit(byte: u8) -> Bool { byte is 'a'..='z' | 'A'..='Z' | '0'..='9' }

// For a serial number that's given by itself, as a TypedSerial or in an address. This trims just
// what TypedSerial allows around one, so with a no-break space it still names no blade.
pub fn tidy_serial(typed: Str) -> Text { typed.trim().upper_ascii() }

// For free text, such as a pasted cell or a search. That has often been copied from a spreadsheet,
// so any kind of space is trimmed. What's left needn't be a valid serial number.
pub fn read_serial(text: Str) -> Text { tidy_serial(unicode.trim(text)) }

// The most that two blades in opposite slots may differ by.
pub type Tolerance = Grams where 0 <= it <= 1_000, "Enter a tolerance from 0 to 1,000 grams."

// A blade that could be fitted.
pub data Spare { key serial: Text, weight: Weight, part_number: Text? = none }

pub fn difference(a: Weight, b: Weight) -> Grams {
  claim result >= 0 and (a + result == b or b + result == a)

  max(a, b) - min(a, b)
}

pub fn are_matched(a: Weight, b: Weight, tolerance: Tolerance) -> Bool {
  claim result == (a - tolerance <= b <= a + tolerance)

  difference(a, b) <= tolerance
}
