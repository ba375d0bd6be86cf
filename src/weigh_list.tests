test "cells may be parted by tabs, commas, semicolons or spaces, under a heading" {
  expect parse(
    "Serial number\tWeight (g)\r\nfb-1\t4512.3\r\n\r\nFB-2, 7\nFB-3;0.01\n  FB-4  100000\n"
  )
    == [
      NewBlade { serial: "FB-1", weight: 4512.3 },
      NewBlade { serial: "FB-2", weight: 7 },
      NewBlade { serial: "FB-3", weight: 0.01 },
      NewBlade { serial: "FB-4", weight: 100_000 },
    ]
}

test "a line that could be misread is refused by its number" {
  line =
    each("B 4,512", "B 45,12", "B", "B 0", "B -1", "B 1.234", "B 100000.01", "B x", "é 1", "a 2")
  expect parse("A 1\n\n{line}") fails e and e.message.starts_with("Line 3: ")
}

test "a row with a blank cell isn't made into a blade from the halves of the other" {
  line = each("FB 101\t", "FB 101,", "\t4,512", ";4512,30")
  expect parse("A\t1\n{line}") fails e and e.message.starts_with("Line 2: ")
}

test "a line that's only a weight with a comma in it is read as two cells" {
  expect parse("4,512.30") == [NewBlade { serial: "4", weight: 512.3 }]
  expect parse("4512,30") == [NewBlade { serial: "4512", weight: 30 }]
}

test "a weight that a spreadsheet has grouped or rounded isn't taken at face value" {
  expect parse("A\t1\nB\t{each("4.500", "4.51E+03")}") fails e and e.message.starts_with("Line 2: ")
}

test "a first line that might be a blade isn't taken for a heading" {
  expect parse("SERIAL-1 5") == [NewBlade { serial: "SERIAL-1", weight: 5 }]
  expect parse("SERIAL-1 heavy\nA 1") fails e and e.message.starts_with("Line 1: ")
}

test "a list has from 1 to 1,000 blades" {
  lines = List.filled_by(1_001, i => "B{i} 1")
  expect parse(lines[..1_000].join("\n")).size == 1_000
  expect parse(lines.join("\n")) fails e and e.message == "Paste up to 1,000 blades at a time."
  expect parse(" \n") fails e and e.message == "Enter a line for each blade."
}

test "any weight reads back as it's shown" (weight: Weight) {
  expect parse("A {weight}") == [NewBlade { serial: "A", weight }]
}

type Kilos = Int where 1 <= it <= 99
type Tens = Int where 0 <= it <= 99

// The ways that a spreadsheet may show a weight. The first is the one that's asked for.
fn spellings(kilos: Kilos, tens: Tens) -> List<Text> {
  rest = (10 * tens).zero_pad(3)
  [
    "{kilos}{rest}.00",
    "{kilos}{rest},00",
    "{kilos},{rest}",
    "{kilos}.{rest}",
    "{kilos} {rest}",
    "{kilos}E+03",
    "",
  ]
}

test "a spreadsheet's row is read as the blade that it shows, or else refused" (
  kilos: Kilos,
  tens: Tens,
) {
  weight = Weight(Grams.units(100_000 * kilos + 1_000 * tens))
  for separator in ["\t", ";", ","] {
    for serial in ["FB-101", "101", "FB 101", "1,101", ""] {
      for at, spelling in spellings(kilos, tens) {
        cells =
          [serial, spelling].map(it => if it.contains(separator) { "\"{it}\"" } else { Text(it) })
        blades = parse(cells.join(separator)) catch _ {
          expect not (at == 0 and serial is "FB-101" | "101")
          continue
        }

        expect blades == [NewBlade { serial, weight }]
      }
    }
  }
}
