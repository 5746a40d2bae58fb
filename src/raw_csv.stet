// Looks at CSV text where the csv reader can't, because the separator isn't known yet or the reader
// would refuse the text. As in that reader, each quote opens or closes quoting, so a doubled quote
// closes it and opens it again. A separator or a line break only counts outside quoting.
import csv { Separator }

pub const separators: List<Separator> = [',', ';', '\t', '|']

const quote = '"'

const blank_row_chars =
  ascii_set_where(c => c == ' ' or c == quote or separators.any(each => each == c))

// The first row that has a ditto mark. `above` is the text before it, unless that's blank.
pub data Ditto { line: Int, above: Str? }

// Leaves out each line that would be a row of blank cells, under one separator or another.
pub fn without_blank_rows(text: Str) -> Text {
  filled = text.lines().filter(line => {
    not line.trim_chars(blank_row_chars).is_empty() or is_part_of_longer_row(line)
  })

  filled.join("\n")
}

// Its quoting was opened on an earlier line, or is closed on a later one.
fn is_part_of_longer_row(line: Str) -> Bool { line.bytes.count(byte => byte == quote) % 2 == 1 }

// The first line's cells if it had no quotes, for a header whose quoting makes no sense.
pub fn first_line_unquoted(text: Str, separator: Separator) -> List<Text> {
  (line, _) = text[start_of_rows(text)..].trim_start().cut('\n')
  line.split(separator).map(cell => cell.replace("\"", ""))
}

// CSV takes a ditto mark for an opening quote, so the rows up to the next one would be lost. The
// csv reader fails first if there's no next one, or if that has a space after it.
pub fn find_ditto(text: Str, separator: Separator) -> Ditto? {
  start = start_of_rows(text)
  row_start = start + try find_ditto_row(text.bytes[start..], separator)
  above = text[..row_start]
  Ditto { line: above.count("\n") + 1, above: if above[start..].is_blank() { none } else { above } }
}

// Goes through the cells, and returns where the row of the first ditto mark begins.
fn find_ditto_row(rows: [u8], separator: Separator) -> Size? {
  var row_start = 0, cell_start = 0
  loop {
    quoted = quoted_part(rows[cell_start..])
    if is_ditto(quoted, separator) { return row_start }
    rest = rows[cell_start + quoted.size..]
    unquoted_size = try rest.find_where(byte => byte == separator or byte == '\n' or byte == quote)
    end = cell_start + quoted.size + unquoted_size
    if rows[end] == quote { return none }  // The csv reader refuses this stray quote.
    cell_start = end + 1
    if rows[end] == '\n' { row_start = cell_start }
  }
}

// The quoting that the text begins with, if any, along with its quotes. It may never be closed.
fn quoted_part(text: [u8]) -> [u8] {
  var end = 0
  while text.get(end) == quote {
    inside = text[end + 1..].find(quote) else return text
    end += inside + 2
  }

  text[..end]
}

// Whether it has several lines, and its opening quote looks like a whole cell, apart from spaces.
fn is_ditto(quoted: [u8], separator: Separator) -> Bool {
  if not quoted.has('\n') { return false }
  next = quoted[1..].first_where(byte => byte == separator or byte is not ' ' | '\t' | '\r')
  next == separator or next == '\n'
}

// The rows come after any byte order mark. The csv reader steps over one too, so it has to be given
// the whole text, or it would accept a second.
fn start_of_rows(text: Str) -> Size { text.size - text.trim_prefix("\u{feff}").size }
