test "lines may be typed with commas, or pasted with tabs" {
  expect parse("Ames, .4\r\n\r\nBerg, Al\t1.25\t12 Elm Rd\t555-0101\n\"Cole, Jo\",2,,555-0102\n")
    == [
      FarmDetails { name: "Ames", miles: 0.4 },
      FarmDetails { name: "Berg, Al", miles: 1.25, address: "12 Elm Rd", phone: "555-0101" },
      FarmDetails { name: "Cole, Jo", miles: 2, phone: "555-0102" },
    ]
}

test "a typed part may be in quotes after a space, as the refusal advises" {
  expect parse(`Hansen, 0.25, 1025 Elm Rd, Ames, 555-0100`) fails e
    and e.message.contains("Put quotes")
  expect parse(`Hansen, 0.25, "1025 Elm Rd, Ames", 555-0100`) == [
    FarmDetails { name: "Hansen", miles: 0.25, address: "1025 Elm Rd, Ames", phone: "555-0100" },
  ]
}

test "a spreadsheet's rows may have a nickname, an address of two lines, or empty columns" {
  expect parse("Al \"Bud\" Ames\t1\t\"12 Elm Rd\nRadcliffe\"\t\t\t\n")
    == [FarmDetails { name: `Al "Bud" Ames`, miles: 1, address: "12 Elm Rd Radcliffe" }]
}

test "a line that can't be read is named" {
  line: Text =
    each("Berg", "Berg, far", "Berg, 0", "Berg, 1.255", ", 1", "B\"erg, 1", "Berg, 1, a, b, c")
  expect parse("Ames, 1\n\n{line}") fails e and e.message.starts_with("Line 3 ")
}

expect parse(" \n") fails e and e.message == "Enter at least one farm."

// ## Slipped commas

test "a typed distance with a comma for its point is refused" {
  expect parse("Ames, 0.5\nHansen, 1,25") fails e
    and e.message
      == "Line 2 may have a comma in its distance. Write the distance with a point, such as 1.25 or 1.00."
  expect parse("Cole, 3,50, 14 Elm Rd") fails e
    and e.message.starts_with("Line 1 may have a comma in its distance.")
}

test "a typed town isn't taken for a phone number" {
  expect parse("Berg, 2, 12 Elm Rd, Ames") fails e
    and e.message
      == "Line 1 has a phone number with no digit. Put quotes around an address with a comma."
}

test "a line that only looks like a slip goes in, and so does a spreadsheet's row" {
  lines: List<Text> = [
    "Hansen, 1.00, 25",
    "Dahl, 2, 25 Elm Rd",
    `Berg, 2, "12 Elm Rd, Ames", 555-0100`,
    "Engel, 3, , 5550100",
    "Frey\t4\t1025\tnone",
  ]

  expect parse(lines.join("\n")) == [
    FarmDetails { name: "Hansen", miles: 1, address: "25" },
    FarmDetails { name: "Dahl", miles: 2, address: "25 Elm Rd" },
    FarmDetails { name: "Berg", miles: 2, address: "12 Elm Rd, Ames", phone: "555-0100" },
    FarmDetails { name: "Engel", miles: 3, phone: "5550100" },
    FarmDetails { name: "Frey", miles: 4, address: "1025", phone: "none" },
  ]
}

// ## Lists that are written as people and spreadsheets write them

table Words      | written: Str               | meant: Str {
  plain          | "Ames"                     | "Ames"
  comma          | "Berg, Al"                 | "Berg, Al"
  nickname       | `Al "Bud" Cole`            | `Al "Bud" Cole`
  nickname_first | `"Bud" Dahl`               | `"Bud" Dahl`
  inches         | `By the 12" culvert`       | `By the 12" culvert`
  two_lines      | "12 Elm Rd\nRadcliffe, IA" | "12 Elm Rd Radcliffe, IA"
  padded         | "\u{a0}Peña "              | "Peña"
}

// Some spreadsheets put a cell in quotes if it has any, and others only if it has a line break.
type Writer = typist | terse_typist | spreadsheet | quoting_spreadsheet

data Entry {
  writer: Writer,
  name: Words,
  miles: Distance,
  address: Words?,
  has_phone: Bool,
  has_spare_columns: Bool,
}

fn Writer.is_typing(self) -> Bool { self is :typist | :terse_typist }

fn Writer.cell(self, words: Words) -> Text {
  text = if @is_typing() { words.meant } else { words.written }
  needs_quotes = match self {
    :typist | :terse_typist => text.has(',') or text.has('"')
    :spreadsheet => text.has('\n')
    :quoting_spreadsheet => text.has('\n') or text.has('"')
  }

  if needs_quotes { "\"{text.replace(`"`, `""`)}\"" } else { text }
}

fn Entry.row(self) -> Text {
  address = @address.map(words => @writer.cell(words)) else ""
  var cells: List<Text> = [@writer.cell(@name), "{@miles}", address, @meant().phone]
  if @has_spare_columns { cells += ["", ""] }
  cells.join(match @writer {
    :typist => ", "
    :terse_typist => ","
    else => "\t"
  })
}

fn Entry.meant(self) -> FarmDetails {
  phone: Phone = if @has_phone { "555-0101" } else { "" }
  FarmDetails { name: @name.meant, miles: @miles, address: @address?.meant else "", phone }
}

test "a list is read as it was meant, whoever wrote each row" (
  first: Entry,
  rest: List<Entry>,
  has_crlf: Bool,
) {
  entries = [first] + rest
  text = entries.map(entry => entry.row()).join(if has_crlf { "\r\n" } else { "\n" })
  expect parse(text) == entries.map(entry => entry.meant())
}

test "a quotation mark that's left open never swallows the farms after it" {
  (gap, address) = (each(", ", "\t"), each(`"`, `"12 Elm Rd`))
  last: Text = each(`"`, `14 Elm Rd"`, "14 Elm Rd")
  rows = ["Ames{gap}1", "Berg{gap}2{gap}{address}", "Cole{gap}3{gap}{last}"]
  expect parse(rows.join("\n")) fails e and e.message == "Line 2 has a stray quotation mark."
}
