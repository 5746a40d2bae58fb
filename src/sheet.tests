import random

fn listed(text: Str) -> Text {
  var rows = List<Text>()
  each_row(text, ["a", "b"], (line, cells) => rows.push("{line}:{cells.join("/")}")) catch mistake {
    return mistake.message
  }

  rows.join(" ")
}

test "blank rows of any length are skipped, and still count as lines" {
  (separator, ending, count) = (each(",", ";", "\t", "|"), each("\n", "\r\n"), each(1, 25))
  blanks = "{each("", " ", "\t", "_", " _ ", "____", `""_" "`, `" "`)}\n".repeat(count)
  text = "a_b\n{blanks}1_2\n{blanks}3_4\n{blanks}".replace("_", separator).replace("\n", ending)
  expect listed(text) == "{2 + count}:1/2 {3 + 2 * count}:3/4"
}

test "a blank row doesn't make a decimal comma look like the separator" {
  expect listed("a|b\n \n1|0,5\n2|0,5\n3|0,5\n") == "3:1/0,5 4:2/0,5 5:3/0,5"
}

test "a row with anything in it is read, even if that's in an unused column" {
  expect listed("a;b;note\n;;x\n;1;\n") == "2:/ 3:/1"
  expect listed("a;b;note\n1;0,5;\"x\n;;\n\"\n2;0,5;\n") == "2:1/0,5 5:2/0,5"
  expect listed("a,b\n,\n{each("x", ",,x", ";")}\n")
    == "line 3: a row has a different number of cells than the header"
}

test "a row of separators above the header isn't skipped" {
  expect listed(",\na,b\n1,2\n") == "the first row has no column named a"
}

// Text that's full of separators, with at most the first of the two needed names between them.
fn draw_text(edit rng: random.Rng) -> Text {
  pieces = [",", ",", ",", ";", "\t", "|", " ", "1", "a", "\"", "\n"]
  var text = "x"
  for _ in 0..rng.below(12) { text.add(pieces[rng.below(pieces.size)]) }
  text + "x"
}

fn written_row(cells: [Text], separator: Str, quotes_all: Bool) -> Text {
  written = cells.map(cell => {
    needs_quotes = cell.contains(separator) or cell.contains("\"") or cell.contains("\n")
    if quotes_all or needs_quotes { "\"{cell.replace("\"", "\"\"")}\"" } else { cell }
  })

  written.join(separator) + "\n"
}

test "a file is read by the separator that names its columns, whatever else it holds" (seed: u64) {
  (separator, quotes_all) = (each(",", ";", "\t", "|"), each(false, true))
  var rng = random.new(seed), names: List<Text> = ["a", " B"]
  for other in 0..rng.below(3) { names.push("{draw_text(edit rng)}{other}") }
  rng.shuffle(edit names)
  var text = written_row(names, separator, quotes_all)
  var rows = List<Text>(), wrong_lines = List<Int>()
  has_wrong_rows = rng.below(2) == 0
  for row in 0..rng.below(25) {
    line = text.count("\n") + 1
    var cells = List<Text>()
    for name in names {
      cells.push(
        if name == "a" { "{row}" } else if name == " B" { "0,5" } else { draw_text(edit rng) }
      )
    }

    if has_wrong_rows and rng.below(3) == 0 {
      if rng.below(2) == 0 { cells.push("x") } else { _ = cells.pop() }
      wrong_lines.push(line)
    }

    text.add(written_row(cells, separator, quotes_all))
    rows.push("{line}:{row}/0,5")
  }

  expect listed(text) == match wrong_lines.first() {
    some(line) => "line {line}: a row has a different number of cells than the header"
    none => rows.join(" ")
  }
}

test "a wrong first row is blamed for its own mistake" {
  (header, message) = each(
    ("a_c_x (1, 2, 3, 4)", "the first row has no column named b"),
    ("c_b_x (1, 2, 3, 4)", "the first row has no column named a"),
    (`"c"_"d"_"x (1, 2, 3, 4)"`, "the first row has no column named a"),
    ("a_b_x (1, 2, 3, 4)_A", "line 1: {csv.ErrorKind.duplicate_column.message()}"),
    (`a_b_x (1,"2",3,4)`, "line 1: an unquoted cell contains a quote"),
    (`"a"_"b"_"x" (1, 2, 3, 4)`, "line 1: there's text after a cell's closing quote"),
  )
  text = "{header}\n{"1_0,5_x\n".repeat(each(0, 25))}"
  expect listed(text.replace("_", each(";", "\t", "|"))) == message
}

test "if two separators name the columns, the rows decide between them" {
  expect listed("a,b,x;a;b\n1,2,3\n4,5,6\n") == "2:1/2 3:4/5"
  expect listed("a,b,x;a;b\n1;2;3\n4;5;6\n") == "2:2/3 3:5/6"
}

test "a separator inside a quoted name doesn't name a column" {
  expect listed(`"x;a;b;y",a,b` + "\n1;2;3;4;5,6,7\n") == "2:6/7"
}

// The line of the row that's refused for a ditto mark, if any.
fn ditto_line(text: Str) -> Int? {
  (place, some(problem)) = listed(text).cut_text(": ") else return none
  if problem.contains("ditto") { place.trim_prefix("line ").to_int() } else { none }
}

test "wherever ditto marks are typed, no row is lost" (seed: u64) {
  (separator, ending) = (each(",", ";", "\t", "|"), each("\n", "\r\n"))
  var rng = random.new(seed), text = "x_a_b_y\n", first_mark: Int? = none
  row_count = 2 + rng.below(5)
  for row in 0..row_count {
    var cells: List<Text> = [["x", "\"two\nlines\"", `"_"""`][rng.below(3)], "{row}", "5", "y"]

    // The last row has none, so that each mark has another line below it.
    if row < row_count - 1 and rng.below(2) == 0 {
      cells[rng.below(4)] = "\"" + " ".repeat(rng.below(3))
      if first_mark is none { first_mark = text.count("\n") + 1 }
    }

    text.add("{cells.join("_")}\n")
  }

  file = text.replace("_", separator).replace("\n", ending)
  expect ditto_line(file) == first_mark
  if first_mark is none { expect listed(file).words().count() == row_count }
}

test "a quoted cell is refused just when it has several lines and begins as a ditto mark does" {
  (separator, ending) = (each(",", ";", "\t"), each("\n", "\r\n"))
  (start, is_like_ditto) = each(
    ("_", true),
    ("\n", true),
    ("  _", true),
    (" \t\n", true),
    (`_""`, true),
    ("x_", false),
    ("|", false),
    (`""_`, false),
    (` ""`, false),
  )
  cell = start + each("", "x", "x\nx", "\n")
  text = "a_b_note\n1_2_\"{cell}\"\n".replace("_", separator).replace("\n", ending)
  if is_like_ditto and cell.contains("\n") {
    expect ditto_line(text) == 2
  } else {
    expect listed(text) == "2:1/2"
  }
}

test "ditto marks are refused in the first row, and in one that would be skipped as blank" {
  expect ditto_line("{each("", "\u{feff}")}\";a;b\n\";1;2\n") == 1
  expect ditto_line("a;b;\"\n1;2;\"\n3;4;x\n") == 1
  expect ditto_line("a;b\n\n\"\n\"\n1;2\n") == 3
}

test "a mistake above a ditto mark is reported first" {
  (row, problem) = each(
    ("1,2", "a row has a different number of cells than the header"),
    (`1,2,5",`, "an unquoted cell contains a quote"),
    (`1,2,"x"y`, "there's text after a cell's closing quote"),
  )
  expect listed("a,b,x\n{row}\n3,4,\"\n5,6,\"\n") == "line 2: {problem}"
}

test "one byte order mark is stepped over, and a second is part of the first name" {
  expect listed("\u{feff}a;b\n1;2\n") == "2:1/2"
  expect listed("\u{feff}\u{feff}a;b\n1;2\n") == "the first row has no column named a"
  expect listed("\u{feff}a;x\"\n1;2\n") == "line 1: an unquoted cell contains a quote"
  expect ditto_line("\u{feff}\n\";a;b\n\";1;2\n") == 2
}

test "a stray quote is reported ahead of a ditto mark later in its row" {
  expect listed("a,b,x\n1,2\",\"\n3,4,\"\n") == "line 2: an unquoted cell contains a quote"
}
