fn listed(text: Str) -> Text {
  var rows = List<Text>()
  each_row(text, ["a", "b"], (line, cells) => rows.push("{line}:{cells.join("/")}")) catch mistake {
    return mistake.message
  }

  rows.join(" ")
}

test "blank rows of any length are skipped, and still count as lines" {
  (separator, ending, count) = (each(",", ";", "\t", "|"), each("\n", "\r\n"), each(1, 25))
  blanks = "{each("", " ", "\t", "_", " _ ", "____", `""_" "`, `" "`)}\n".repeat(count)
  text = "a_b\n{blanks}1_2\n{blanks}3_4\n{blanks}".replace("_", separator).replace("\n", ending)
  expect listed(text) == "{2 + count}:1/2 {3 + 2 * count}:3/4"
}

test "a blank row doesn't make a decimal comma look like the separator" {
  expect listed("a|b\n \n1|0,5\n2|0,5\n3|0,5\n") == "3:1/0,5 4:2/0,5 5:3/0,5"
}

test "a row with anything in it is read, even if that's in an unused column" {
  expect listed("a;b;note\n;;x\n;1;\n") == "2:/ 3:/1"
  expect listed("a;b;note\n1;0,5;\"x\n;;\n\"\n2;0,5;\n") == "2:1/0,5 5:2/0,5"
  expect listed("a,b\n,\n{each("x", ",,x", ";")}\n")
    == "line 3: a row has a different number of cells than the header"
}

test "a row of separators above the header isn't skipped" {
  expect listed(",\na,b\n1,2\n") == "the first row has no column named a"
}
