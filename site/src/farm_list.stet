// Reads a list of farms that was typed, or copied from a spreadsheet.
import calls
import csv
import ../../share/units { Distance, Hundredths }
import ../../src/farms { FarmDetails, Name, Phone, Place }

// Each line has a name and a distance, and then may have an address and a phone number.
pub fn parse(text: Str) -> List<FarmDetails> {
  var found = List<FarmDetails>()
  for index, line in text.lines() {
    if not line.is_blank() { found.push(parse_line(line, index + 1)) }
  }

  if found.is_empty() { fail calls.invalid("Enter at least one farm.") }
  found
}

fn parse_line(line: Str, number: Int) -> FarmDetails {
  rows = csv.rows(line, if line.has('\t') { '\t' } else { ',' }) catch _ {
    fail problem(number, "has a stray quotation mark")
  }

  cells = rows.first() else []
  if cells.size > 4 {
    fail problem(number, "has too many parts. Put quotes around one with a comma")
  }

  FarmDetails {
    name: Name.of(cell(cells, 0)) else fail problem(number, "needs a name of up to 100 characters"),
    miles: distance(cell(cells, 1)) else fail problem(
      number,
      "needs a distance from 0.01 to 100 miles after the name, such as 1.25",
    ),
    address: Place.of(cell(cells, 2)) else fail problem(number, "has an address that's too long"),
    phone: Phone.of(cell(cells, 3)) else fail problem(number, "has a phone number that's too long"),
  }
}

fn cell(cells: [Text], index: Size) -> Text { cells.get(index)?.trim() else "" }

fn distance(text: Str) -> Distance? { Distance.of(try Hundredths.read(text)) }

fn problem(line_number: Int, what: Str) -> calls.CallError {
  calls.invalid("Line {line_number} {what}.")
}
