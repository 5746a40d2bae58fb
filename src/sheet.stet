// Reads CSV as spreadsheets write it, in Brazil or elsewhere.
import csv

const separators: List<csv.Separator> = [',', ';', '\t', '|']
const byte_order_mark = "\u{feff}"

// A mistake in an input file, in words for the person who has to mend it.
pub data Mistake { message: Text }

// Calls `handle` with each row's line number and its cells in the named columns, in that order.
// A row whose cells are all blank is skipped, however many it has.
pub fn each_row(text: Str, columns: [Str], handle: fn(Int, [Text]) fails Mistake) {
  separator = choose_separator(text, columns)
  ditto_row =
    find_ditto_row(text, separator) else return read_rows(text, separator, columns, handle)

  // A mistake further up is reported first.
  above = text[..ditto_row]
  if not above.trim_prefix(byte_order_mark).is_blank() {
    read_rows(above, separator, columns, handle)
  }

  fail mistake_on(
    above.count("\n") + 1,
    "a ditto mark (\") joins this row to the next: write the value out in full",
  )
}

fn read_rows(
  text: Str,
  separator: csv.Separator,
  columns: [Str],
  handle: fn(Int, [Text]) fails Mistake,
) {
  {
    var header = csv.named_reader(text, separator)
    header.rename_columns(name => column_name(name))
    positions = columns.map(column => {
      header.names.find_where(name => name == column)
        else fail Mistake { message: "the first row has no column named {column}" }
    })

    // A named reader would refuse a blank row of another length before it could be skipped.
    var reader = csv.reader(text, separator)
    _ = reader.next()  // This is the header again.
    while reader.next() {
      if reader.row.all(cell => cell.is_blank()) { continue }
      if reader.row.size != header.names.size {
        fail csv.ParseError { line: reader.line, kind: :wrong_cell_count }
      }

      handle(reader.line, positions.map(at => Text(reader.row[at].trim())))
    }
  } catch csv.ParseError(e) {
    fail mistake_on(e.line, "{e.kind.message()}")
  }
}

fn column_name(cell: Str) -> Text { cell.trim().lower_ascii() }

// The separator under which the first row names the most of the columns, so that one which is
// reported as absent really is. The other rows only break a tie.
fn choose_separator(text: Str, columns: [Str]) -> csv.Separator {
  guess = guess_separator(text)
  separators.max_by(separator => {
    (cells, is_well_formed) = first_row(text, separator)
    named = columns.count(column => cells.any(cell => column_name(cell) == column))
    (named, is_well_formed, separator == guess)
  }) else panic("there are separators")
}

// The row's cells, and whether it's well formed. If it isn't, its first line is just cut at each
// separator, so that a stray quote in one name doesn't hide the others.
fn first_row(text: Str, separator: csv.Separator) -> (List<Text>, Bool) {
  var reader = csv.reader(text, separator)
  _ = reader.next() catch _ {
    (line, _) = text.trim_prefix(byte_order_mark).trim_start().cut('\n')
    return (line.split(separator).map(cell => cell.replace("\"", "")), false)
  }

  (reader.row, true)
}

const blank_row_chars = ascii_set(" \t,;|\"")

// Blank rows are left out, since they can sway the guess. A line with an odd number of quotes is
// part of a longer row.
fn guess_separator(text: Str) -> csv.Separator {
  filled = text.lines().filter(line => {
    not line.trim_chars(blank_row_chars).is_empty() or line.count("\"") % 2 == 1
  })

  csv.guess_separator(filled.join("\n"))
}

// Where the first row with a ditto mark begins. CSV takes the mark for an opening quote, so the
// rows up to the next one would be lost. The csv reader can't be used to find it, since it fails
// first if there's no next one, or if that has a space after it.
fn find_ditto_row(text: Str, separator: csv.Separator) -> Size? {
  var row_start = 0, is_quoted = false, is_like_ditto = false
  var cell_start = if text.starts_with(byte_order_mark) { byte_order_mark.size } else { 0 }
  for at, byte in text.bytes {
    if byte == '"' {
      if at == cell_start {
        is_like_ditto = is_at_cell_end(text.bytes[at + 1..], separator)
      } else if not is_quoted and text[at - 1] != '"' {
        return none  // The reader refuses this stray quote.
      }

      is_quoted = not is_quoted
    } else if is_quoted {
      if byte == '\n' and is_like_ditto { return row_start }
    } else if byte == '\n' or byte == separator {
      cell_start = at + 1
      if byte == '\n' { row_start = cell_start }
    }
  }

  none
}

// Whether the separator or the line's end comes next, apart from spaces.
fn is_at_cell_end(rest: [u8], separator: csv.Separator) -> Bool {
  next = rest.first_where(byte => byte == separator or byte is not ' ' | '\t' | '\r')
  next == separator or next == '\n'
}

pub fn mistake_on(line: Int, problem: Str) -> Mistake {
  Mistake { message: "line {line}: {problem}" }
}
