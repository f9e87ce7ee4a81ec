test "lines may be typed with commas, or pasted with tabs" {
  expect parse("Ames, .4\r\n\r\nBerg, Al\t1.25\t12 Elm Rd\t555-0101\n\"Cole, Jo\",2,,555-0102\n")
    == [
      FarmDetails { name: "Ames", miles: 0.4 },
      FarmDetails { name: "Berg, Al", miles: 1.25, address: "12 Elm Rd", phone: "555-0101" },
      FarmDetails { name: "Cole, Jo", miles: 2, phone: "555-0102" },
    ]
}

test "a typed part may be in quotes after a space, as the refusal advises" {
  expect parse(`Hansen, 0.25, 1025 Elm Rd, Ames, 555-0100`) fails e
    and e.message.contains("Put quotes")
  expect parse(`Hansen, 0.25, "1025 Elm Rd, Ames", 555-0100`) == [
    FarmDetails { name: "Hansen", miles: 0.25, address: "1025 Elm Rd, Ames", phone: "555-0100" },
  ]
}

test "a spreadsheet's rows may have a nickname, an address of two lines, or empty columns" {
  expect parse("Al \"Bud\" Ames\t1\t\"12 Elm Rd\nRadcliffe\"\t\t\t\n")
    == [FarmDetails { name: `Al "Bud" Ames`, miles: 1, address: "12 Elm Rd Radcliffe" }]
}

test "a line that can't be read is named" {
  line: Text =
    each("Berg", "Berg, far", "Berg, 0", "Berg, 1.255", ", 1", "B\"erg, 1", "Berg, 1, a, b, c")
  expect parse("Ames, 1\n\n{line}") fails e and e.message.starts_with("Line 3 ")
}

expect parse(" \n") fails e and e.message == "Enter at least one farm."
