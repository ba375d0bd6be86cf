// Reading a list of blades that's been pasted from a spreadsheet or a balance's log.
import calls
import unicode
import ../share/measures { Grams, TypedSerial, Weight, read_serial }
import ./pasted_lists

const separators: List<u8> = ['\t', ';', ',']

// A blade that's being registered. It may not become a spare, since it can come back damaged.
pub data NewBlade { serial: Text, weight: Weight }

// Each line has a serial number and then a weight. A mistake fails with its line's number.
pub fn parse(text: Str) -> List<NewBlade> {
  var blades = List<NewBlade>(), seen = Set<Text>()
  for index, line in text.lines() {
    cells = cells_of(line)
    if cells.is_empty() or (blades.is_empty() and is_heading(cells)) { continue }
    blade = parse_cells(cells, index + 1)
    if seen.has(blade.serial) {
      fail mistake(index + 1, "{blade.serial} is in the list twice.")
    }

    seen.add(blade.serial)
    blades.push(blade)
    pasted_lists.check_not_too_long(blades.size)
  }

  pasted_lists.check_not_empty(blades.size)
  blades
}

// A line has just one kind of separator. Otherwise, beside a blank cell, the halves of "FB 101" or
// "4,512" would pass for a serial number and a weight.
fn cells_of(line: Str) -> List<Text> {
  separator = separators.first_where(it => line.has(it)) else ' '
  cells = line.split(separator).list().map(cell => Text(unicode.trim(cell)))
  cells.filter(cell => not cell.is_empty())
}

// A line that has a digit might be a blade, so it's never skipped.
fn is_heading(cells: [Text]) -> Bool {
  cells[0].lower_ascii().starts_with("serial")
    and not cells.any(cell => cell.bytes.any(byte => byte.is_digit()))
}

fn parse_cells(cells: [Text], line_number: Int) -> NewBlade {
  if cells.size != 2 or cells[0].has(' ') {
    fail mistake(line_number, "Write a serial number and a weight, as in FB-101 4512.30.")
  }

  serial = TypedSerial.of(read_serial(cells[0])) else fail mistake(
    line_number,
    "A serial number has up to 32 letters, digits and - . / _ marks.",
  )

  weight = read_weight(cells[1])
    else fail mistake(line_number, "A weight is 0.01 to 100000 grams, with up to two decimals.")

  NewBlade { serial, weight }
}

// `Grams.read` would also take 4.500, which may mean 4500, and 4.51E+03, which a spreadsheet has
// rounded to fit its column.
fn read_weight(text: Str) -> Weight? {
  decimals = text.cut('.').1 else ""
  if decimals.size > 2 or text.lower_ascii().has('e') { return none }
  Weight.of(try Grams.read(text))
}

fn mistake(line_number: Int, message: Str) -> calls.CallError {
  pasted_lists.refusal("Line {line_number}: {message}")
}
