// Reads CSV as spreadsheets write it, in Brazil or elsewhere.
import csv
import ./raw_csv

// A mistake in an input file, in words for the person who has to mend it.
pub data Mistake { message: Text }

pub fn mistake_on(line: Int, problem: Str) -> Mistake {
  Mistake { message: "line {line}: {problem}" }
}

// Calls `handle` with each row's line number and its cells in the named columns, in that order.
// A row whose cells are all blank is skipped, however many it has.
pub fn each_row(text: Str, columns: [Str], handle: fn(Int, [Text]) fails Mistake) {
  separator = choose_separator(text, columns)
  if raw_csv.find_ditto(text, separator) is some(ditto) {
    // A mistake further up is reported first.
    if ditto.above is some(above) { read_rows(above, separator, columns, handle) }
    fail mistake_on(
      ditto.line,
      "a ditto mark (\") joins this row to the next: write the value out in full",
    )
  }

  read_rows(text, separator, columns, handle)
}

fn read_rows(
  text: Str,
  separator: csv.Separator,
  columns: [Str],
  handle: fn(Int, [Text]) fails Mistake,
) {
  {
    var header = csv.named_reader(text, separator)
    header.rename_columns(name => column_name(name))
    positions = columns.map(column => {
      header.names.find_where(name => name == column)
        else fail Mistake { message: "the first row has no column named {column}" }
    })

    // A named reader would refuse a blank row of another length before it could be skipped.
    var reader = csv.reader(text, separator)
    _ = reader.next()  // This is the header again.
    while reader.next() {
      if reader.row.all(cell => cell.is_blank()) { continue }
      if reader.row.size != header.names.size {
        fail csv.ParseError { line: reader.line, kind: :wrong_cell_count }
      }

      handle(reader.line, positions.map(at => Text(reader.row[at].trim())))
    }
  } catch csv.ParseError(e) {
    fail mistake_on(e.line, "{e.kind.message()}")
  }
}

fn column_name(cell: Str) -> Text { cell.trim().lower_ascii() }

// Ranks the separators by three things, each of which only breaks a tie in the one before:
// 1. How many of the columns the first row names, so that one that's reported as absent really is.
// 2. Whether the first row is well formed, so that good quoting isn't reported as a mistake.
// 3. Whether it best fits the shape of the first 20 rows. Blank ones could sway that, so they go.
fn choose_separator(text: Str, columns: [Str]) -> csv.Separator {
  best_fit = csv.guess_separator(raw_csv.without_blank_rows(text))
  raw_csv.separators.max_by(separator => {
    header = first_row(text, separator)

    // A stray quote in one name mustn't hide the others.
    names = header else raw_csv.first_line_unquoted(text, separator)
    named = columns.count(column => names.any(name => column_name(name) == column))
    (named, header is not none, separator == best_fit)
  }) else panic("there are separators")
}

// It's none if the row isn't well formed.
fn first_row(text: Str, separator: csv.Separator) -> List<Text>? {
  var reader = csv.reader(text, separator)
  _ = reader.next() catch _ { return none }
  reader.row
}
