test "lines may be typed with commas, or pasted with tabs" {
  expect parse("Ames, .4\r\n\r\nBerg, Al\t1.25\t12 Elm Rd\t555-0101\n\"Cole, Jo\",2,,555-0102\n")
    == [
      FarmDetails { name: "Ames", miles: 0.4 },
      FarmDetails { name: "Berg, Al", miles: 1.25, address: "12 Elm Rd", phone: "555-0101" },
      FarmDetails { name: "Cole, Jo", miles: 2, phone: "555-0102" },
    ]
}

test "a typed part may be in quotes after a space, as the refusal advises" {
  expect parse(`Hansen, 0.25, 1025 Elm Rd, Ames, 555-0100`) fails e
    and e.message.contains("Put quotes")
  expect parse(`Hansen, 0.25, "1025 Elm Rd, Ames", 555-0100`) == [
    FarmDetails { name: "Hansen", miles: 0.25, address: "1025 Elm Rd, Ames", phone: "555-0100" },
  ]
}

test "a spreadsheet's rows may have a nickname, an address of two lines, or empty columns" {
  expect parse("Al \"Bud\" Ames\t1\t\"12 Elm Rd\nRadcliffe\"\t\t\t\n")
    == [FarmDetails { name: `Al "Bud" Ames`, miles: 1, address: "12 Elm Rd Radcliffe" }]
}

test "a line that can't be read is named" {
  line: Text =
    each("Berg", "Berg, far", "Berg, 0", "Berg, 1.255", ", 1", "B\"erg, 1", "Berg, 1, a, b, c")
  expect parse("Ames, 1\n\n{line}") fails e and e.message.starts_with("Line 3 ")
}

expect parse("Berg, 1, 12 Elm Rd, Apt 2, 555-0100") fails e and e.message.contains("too many parts")
expect parse("Berg, Al, 2, Elm Rd") fails e and e.message.contains("needs a distance")

expect parse(" \n") fails e and e.message == "Enter at least one farm."

// ## Slipped commas

test "a typed distance with a comma for its point is refused" {
  expect parse("Ames, 0.5\nHansen, 1,25") fails e
    and e.message
      == "Line 2 may have a comma in its distance. Write the distance with a point, such as 1.25 or 1.00."
  expect parse("Cole, 3,50, 14 Elm Rd") fails e
    and e.message.starts_with("Line 1 may have a comma in its distance.")
}

test "a typed town isn't taken for a phone number" {
  expect parse("Berg, 2, 12 Elm Rd, Ames") fails e
    and e.message
      == "Line 1 has a phone number with no digit. Put quotes around an address with a comma."
}

test "a line that only looks like a slip goes in, and so does a spreadsheet's row" {
  lines: List<Text> = [
    "Hansen, 1.00, 25",
    "Dahl, 2, 25 Elm Rd",
    `Berg, 2, "12 Elm Rd, Ames", 555-0100`,
    "Engel, 3, , 5550100",
    "Frey\t4\t1025\tnone",
  ]

  expect parse(lines.join("\n")) == [
    FarmDetails { name: "Hansen", miles: 1, address: "25" },
    FarmDetails { name: "Dahl", miles: 2, address: "25 Elm Rd" },
    FarmDetails { name: "Berg", miles: 2, address: "12 Elm Rd, Ames", phone: "555-0100" },
    FarmDetails { name: "Engel", miles: 3, phone: "5550100" },
    FarmDetails { name: "Frey", miles: 4, address: "1025", phone: "none" },
  ]
}

// ## Lists that are written as people and spreadsheets write them

table Words      | written: Str               | meant: Str {
  plain          | "Ames"                     | "Ames"
  comma          | "Berg, Al"                 | "Berg, Al"
  nickname       | `Al "Bud" Cole`            | `Al "Bud" Cole`
  nickname_first | `"Bud" Dahl`               | `"Bud" Dahl`
  inches         | `By the 12" culvert`       | `By the 12" culvert`
  two_lines      | "12 Elm Rd\nRadcliffe, IA" | "12 Elm Rd Radcliffe, IA"
  padded         | "\u{a0}Peña "              | "Peña"
}

// Some spreadsheets put a cell in quotes if it has any, and others only if it has a line break.
type Writer = typist | terse_typist | spreadsheet | quoting_spreadsheet

data Entry {
  writer: Writer,
  name: Words,
  miles: Distance,
  address: Words?,
  has_phone: Bool,
  has_spare_columns: Bool,
}

fn Writer.is_typing(self) -> Bool { self is :typist | :terse_typist }

fn Writer.cell(self, words: Words) -> Text {
  text = if @is_typing() { words.meant } else { words.written }
  needs_quotes = match self {
    :typist | :terse_typist => text.has(',') or text.has('"')
    :spreadsheet => text.has('\n')
    :quoting_spreadsheet => text.has('\n') or text.has('"')
  }

  if needs_quotes { "\"{text.replace(`"`, `""`)}\"" } else { text }
}

fn Entry.row(self) -> Text {
  address = @address.map(words => @writer.cell(words)) else ""
  var cells: List<Text> = [@writer.cell(@name), "{@miles}", address, @meant().phone]
  if @has_spare_columns { cells += ["", ""] }
  cells.join(match @writer {
    :typist => ", "
    :terse_typist => ","
    else => "\t"
  })
}

fn Entry.meant(self) -> FarmDetails {
  phone: Phone = if @has_phone { "555-0101" } else { "" }
  FarmDetails { name: @name.meant, miles: @miles, address: @address?.meant else "", phone }
}

test "a list is read as it was meant, whoever wrote each row" (
  first: Entry,
  rest: List<Entry>,
  has_crlf: Bool,
) {
  entries = [first] + rest
  text = entries.map(entry => entry.row()).join(if has_crlf { "\r\n" } else { "\n" })
  expect parse(text) == entries.map(entry => entry.meant())
}

test "a quotation mark that's left open never swallows the farms after it" {
  (gap, address) = (each(", ", "\t"), each(`"`, `"12 Elm Rd`))
  last: Text = each(`"`, `14 Elm Rd"`, "14 Elm Rd")
  rows = ["Ames{gap}1", "Berg{gap}2{gap}{address}", "Cole{gap}3{gap}{last}"]
  expect parse(rows.join("\n")) fails e and e.message == "Line 2 has a stray quotation mark."
}

// ## Typists who slip

// A distance of 1.50 is written 1.50, 1.5 or 1,5, and one of 2.00 may be just 2.
data Typing {
  is_terse: Bool,
  drops_zeros: Bool,
  has_decimal_comma: Bool,
  leaves_town_unquoted: Bool,
  has_spare_commas: Bool,
}

fn Typing.distance(self, miles: Distance) -> Text {
  var text = "{miles}"
  if @drops_zeros {
    text = text.strip_suffix(".00") else text.strip_suffix("0") else text
  }

  if @has_decimal_comma { text.replace(".", ",") } else { text }
}

fn Typing.line(self, farm: FarmDetails) -> Text {
  is_quoted = farm.address.has(',') and not @leaves_town_unquoted
  address: Text = if is_quoted { "\"{farm.address}\"" } else { farm.address }
  var parts: List<Text> = [farm.name, @distance(farm.miles), address, farm.phone]
  while not @has_spare_commas and parts.last() == "" { _ = parts.pop() }
  parts.join(if @is_terse { "," } else { ", " })
}

test "a typed farm goes in as it was meant, or its line is refused for the slip that it has" (
  typing: Typing,
  miles: Distance,
) {
  address: Place = each("", "12 Elm Rd", "12 Elm Rd, Ames", "RR 2, Radcliffe, IA")
  phone: Phone = each("", "5550100", "ext. 7")
  farm = FarmDetails { name: "Hansen", miles, address, phone }
  text = "Ames, 0.5\n{typing.line(farm)}"
  if typing.distance(miles).has(',') {
    expect parse(text) fails e
      and e.message.starts_with("Line 2 ")
      and e.message.contains("Write the distance with a point")
  } else if address.has(',') and typing.leaves_town_unquoted {
    expect parse(text) fails e
      and e.message.starts_with("Line 2 ")
      and e.message.contains("Put quotes around an address with a comma")
  } else {
    expect parse(text) == [FarmDetails { name: "Ames", miles: 0.5 }, farm]
  }
}
