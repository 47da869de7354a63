// Reads a list of blades that was pasted from a spreadsheet or a scale's log.
import calls
import ../share/rotors { Weighed }
import ../share/serials
import ../share/weights { Kg, Weight }

const max_blades = 200
const separators = ascii_set(" \t,;")

// Each line has a serial number and then a weight. Blank lines are skipped.
pub fn parse(text: Str) -> List<Weighed> {
  var blades = List<Weighed>()
  for index, line in text.lines() {
    if line.is_blank() { continue }
    blade = parse_line(line.trim()) else fail refusal(
      "Line {index + 1} should be a serial number and a weight, such as B-104 12480.5."
    )
    if blades.size == max_blades { fail refusal("Paste up to {max_blades} blades at a time.") }
    if blades.any(other => other.serial == blade.serial) {
      fail refusal("{blade.serial} is in the list twice.")
    }

    blades.push(blade)
  }

  if blades.is_empty() {
    fail calls.invalid("Paste at least one blade.", field: "lines")
  }

  blades
}

pub fn refusal(reason: Str) -> calls.CallError {
  calls.invalid("{reason} None of the list was saved.", field: "lines")
}

fn parse_line(line: Str) -> Weighed? {
  gap = try line.bytes.find_in(separators)
  if not serials.is_serial(line[..gap]) { return none }
  weight = try Kg.read(line[line.bytes.skip(gap, separators)..])
  Weighed { serial: serials.canonical(line[..gap]), weight: try Weight.of(weight) }
}

test "a line's two parts can be separated in any of the usual ways" {
  gap = each("\t", ", ", ";", "  ")
  expect parse("\n b-1{gap}12480.5\r\n") == [Weighed { serial: "B-1", weight: 12_480.5 }]
}

test "a line that could be misread is refused" {
  line = each("B2", "B2 12,480", "B2 12 480", "B2 -5", "B2 1.25", ",5", "Serial Weight")
  expect parse("B1 100\n\n{line}") fails e and e.message.starts_with("Line 3 ")
}
