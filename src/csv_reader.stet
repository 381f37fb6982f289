// Reads CSV a row at a time, and finds cells by their headings. Unlike `csv.named_reader`, it lets
// a heading be repeated, and reads each line by itself, so that a quote can't take in the rows
// below.
import csv
import ./reading { Mistake }

// `line` is the number of the last line that was read, and `row` has its cells.
pub type Reader {
  pub readonly lines: List<Str>,
  separator: csv.Separator,
  headings: List<Text> = [],
  pub readonly line: Size = 0,
  row: List<Text> = [],
} where line <= lines.size

pub spec fn row_count(lines: [Str]) -> Int { lines.count(line => not line.is_empty()) }
pub spec fn Reader.rows_read(self) -> Int { row_count(@lines[..@line]) }

// Reads the headings, which have to name each of `columns` just once, in any case.
pub fn Reader.new(text: Str, columns: [Str]) -> Reader {
  var reader = Reader { lines: text.lines(), separator: separator_of(text, columns) }
  if reader.next_line() { reader.headings = as_headings(reader.row) }
  for column in columns { reader.check_heading(column) }

  reader
}

fn as_headings(cells: [Text]) -> List<Text> { cells.map(name => name.trim().lower_ascii()) }

fn Reader.check_heading(self, column: Str) {
  copies = @headings.count(heading => heading == column)
  if copies == 0 {
    fail Mistake { line: none, message: "the table's first row has no \"{column}\" heading" }
  }

  if copies > 1 { fail csv_mistake(@line, :duplicate_column) }
}

// Reads the next row. Returns false if there's none.
pub fn Reader.next(edit self) -> Bool {
  if not @next_line() { return false }
  if @row.size != @headings.size { fail csv_mistake(@line, :wrong_cell_count) }

  true
}

// `column` has to be one of those that the reader was made with.
pub fn Reader.cell(self, column: Str) -> Text {
  index = @headings.find_where(heading => heading == column) else panic("the headings were checked")
  @row[index].trim()
}

// Reads the next line that isn't empty. Returns false if there's none.
fn Reader.next_line(edit self) -> Bool {
  claim if succeeds {
    @rows_read() == (old self).rows_read() + if result { 1 } else { 0 }
  }

  claim if succeeds and not result { @line == @lines.size }

  while @line < @lines.size {
    source = @lines[@line]
    @line += 1
    if source.is_empty() { continue }

    @row = cells_of(source, @separator) catch error { fail csv_mistake(@line, error.kind) }
    return true
  }

  false
}

fn cells_of(line: Str, separator: csv.Separator) -> List<Text> {
  // `csv.reader` would allow a byte-order mark on every line.
  var cells = csv.reader_with_blank_lines(line, separator)
  _ = cells.next()
  cells.row
}

fn csv_mistake(line: Size, kind: csv.ErrorKind) -> Mistake {
  place = if kind is :unclosed_quote { " on this line" } else { "" }
  Mistake { line, message: "{kind.message()}{place}" }
}

const separators: [csv.Separator; 4] = [',', ';', '\t', '|']

// Returns the separator that gives the most of `columns` as headings, whatever the other columns
// hold. If none gives any, the likeliest one gets the grower the right message.
fn separator_of(text: Str, columns: [Str]) -> csv.Separator {
  likeliest = csv.guess_separator(text)
  lines = text.lines()
  separators.max_by(
    separator => (headings_found(lines, separator, columns), separator == likeliest)
  ) else panic("the list isn't empty")
}

fn headings_found(lines: [Str], separator: csv.Separator, columns: [Str]) -> Int {
  index = lines.find_where(line => not line.is_empty()) else return 0
  cells = cells_of(lines[index], separator) catch error {
    // With the wrong separator, a quoted heading isn't valid CSV. But none can close an open quote.
    if error.kind is :unclosed_quote { fail csv_mistake(index + 1, error.kind) }
    return 0
  }

  headings = as_headings(cells)
  columns.count(column => headings.any(heading => heading == column))
}
