// Reads CSV as spreadsheets write it, in Brazil or elsewhere.
import csv

// A mistake in an input file, in words for the person who has to mend it.
pub data Mistake { message: Text }

// Calls `handle` with each row's line number and its cells in the named columns, in that order.
pub fn each_row(text: Str, columns: [Str], handle: fn(Int, [Text]) fails Mistake) {
  {
    var reader = csv.named_reader(text, csv.guess_separator(text))
    reader.rename_columns(name => name.trim().lower_ascii())
    positions = columns.map(column => {
      reader.names.find_where(name => name == column)
        else fail Mistake { message: "the first row has no column named {column}" }
    })

    while reader.next() {
      handle(reader.line, positions.map(at => Text(reader.row[at].trim())))
    }
  } catch csv.ParseError(e) {
    fail mistake_on(e.line, "{e.kind.message()}")
  }
}

pub fn mistake_on(line: Int, problem: Str) -> Mistake {
  Mistake { message: "line {line}: {problem}" }
}

pub type Number = Decimal(6)

// Reads 12.5 or 12,5. A number with too many places is refused, and never rounded.
pub fn number(text: Str) -> Number? { Number.read(text.replace(",", ".")) }
