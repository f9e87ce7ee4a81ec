// Reads a list of farms that was typed, or copied from a spreadsheet.
import calls
import csv { Leniency }
import unicode
import ../../share/units { Distance, Hundredths }
import ../../src/farms { FarmDetails, Name, Phone, Place }

const stray_quote = "has a stray quotation mark"

// Each row has a name and a distance, and then may have an address and a phone number. A row is one
// line, unless a spreadsheet's cell has a line break in it.
pub fn parse(text: Str) -> List<FarmDetails> {
  var found = List<FarmDetails>(), row = "", first_line = 0
  for index, line in text.lines() {
    if row.is_empty() {
      if line.is_blank() { continue }
      first_line = index + 1
    }

    row.add("{line}\n")
    if cells_of(row, first_line) is some(cells) {
      if not is_copied(row) { check_commas(cells, first_line) }
      found.push(farm_in(cells, first_line))
      row.clear()
    }
  }

  if not row.is_empty() { fail problem(first_line, stray_quote) }
  if found.is_empty() { fail calls.invalid("Enter at least one farm.") }
  found
}

fn is_copied(row: Str) -> Bool { row.has('\t') }

// Returns none if the row stops inside quotes.
fn cells_of(row: Str, number: Int) -> List<Text>? {
  separator: csv.Separator = if is_copied(row) { '\t' } else { ',' }

  // A spreadsheet may leave a cell's own quotes as they are. A typist puts a space after a comma.
  leniency = if is_copied(row) {
    Leniency { quotes: :allow_stray }
  } else {
    Leniency { trim_around_quotes: true }
  }

  rows = csv.rows(csv.repair(row, separator, leniency), separator) catch e {
    if e.kind == :unclosed_quote { return none }
    fail problem(number, stray_quote)
  }

  // Two stray quotes, such as ditto marks, would make one cell of the farms between them.
  [cells] = rows else fail problem(number, stray_quote)
  if cells.any(part => part.has('\n') and (part.has('\t') or not is_copied(row))) {
    fail problem(number, stray_quote)
  }

  cells.map(part => unicode.words(part).join(" "))
}

// A comma that was meant as part of a typed distance or address pushes what follows it into the
// next part. These are the two signs of that which a line is refused for.
fn check_commas(cells: [Text], number: Int) {
  (miles, address, phone) = (cell(cells, 1), cell(cells, 2), cell(cells, 3))
  if Hundredths.read(miles) is none { return }  // It's refused for having no distance.
  if not miles.has('.') and not address.is_empty() and digits_in(address) == address.char_count() {
    fail problem(
      number,
      "may have a comma in its distance. Write the distance with a point, such as 1.25 or 1.00",
    )
  }

  if not phone.is_empty() and digits_in(phone) == 0 {
    fail problem(
      number,
      "has a phone number with no digit. Put quotes around an address with a comma",
    )
  }
}

fn digits_in(text: Str) -> Int { text.chars.list().count(c => unicode.is_digit(c)) }

fn farm_in(cells: [Text], number: Int) -> FarmDetails {
  if cells.find_last_where(part => not part.is_empty()) is some(last) and last >= 4 {
    fail problem(number, "has too many parts. Put quotes around one with a comma")
  }

  FarmDetails {
    name: Name.of(cell(cells, 0)) else fail problem(number, "needs a name of up to 100 characters"),
    miles: distance(cell(cells, 1)) else fail problem(
      number,
      "needs a distance from 0.01 to 100 miles after the name, such as 1.25",
    ),
    address: Place.of(cell(cells, 2)) else fail problem(number, "has an address that's too long"),
    phone: Phone.of(cell(cells, 3)) else fail problem(number, "has a phone number that's too long"),
  }
}

fn cell(cells: [Text], index: Size) -> Text { cells.get(index) else "" }

fn distance(text: Str) -> Distance? { Distance.of(try Hundredths.read(text)) }

fn problem(line_number: Int, what: Str) -> calls.CallError {
  calls.invalid("Line {line_number} {what}.")
}
