// Reads the rows of one of the catalog's CSV files, collects what's wrong with them, and adds more.
import csv
import unicode
import ./spelling { search_key }

// `columns` are the headings that a file must have. A strict file may have no others, since they
// could hold conditions that would be ignored. A file `checks_every_cell` for joined rows if losing
// a row would free parts that are held.
pub table Sheet | file: Str          | is_strict: Bool | checks_every_cell: Bool | columns: List<Text> {
  parts         | "parts.csv"        | false           | false                   | ["number", "description", "status"]
  stock         | "stock.csv"        | false           | false                   | ["number", "quantity"]
  fitment       | "fitment.csv"      | true            | false                   | ["number", "vehicle", "built from", "built to", "conditions"]
  replacements  | "replacements.csv" | true            | false                   | ["notice", "old", "new", "quantity"]
  orders        | "orders.csv"       | false           | true                    | ["order", "caller", "number", "quantity", "shipped"]
}

const separators: List<csv.Separator> = [',', ';', '\t', '|']

// What's wrong with one row.
pub data Mistake { message: Text }

// A mistake, and where it is.
pub data Problem { sheet: Sheet, line: Int, message: Text }

pub fn Problem.text(self) -> Text { "{@sheet.file}, line {@line}: {@message}" }

pub fn Sheet.problem(self, line: Int, message: Str) -> Problem {
  Problem { sheet: self, line, message }
}

// Calls `read` with each row's cells, trimmed and in the order of the columns, and with its line.
pub fn Sheet.each_row(
  self,
  text: Str,
  edit problems: List<Problem>,
  read: fn([Text], Size) fails Mistake,
) {
  claim problems.size >= old problems.size
  claim if read_row failed _ { not problems.is_empty() }

  {
    separator = @separator_in(text)
    var reader = csv.reader(text, separator)
    headings = read_headings(edit reader)
    positions = {
      found = @find_columns(headings)
      @check_not_joined(reader.row, separator)
      found
    } catch mistake {
      return problems.push(@problem(reader.line, mistake.message))
    }

    while reader.next() {
      if reader.row.size != headings.size {
        fail csv.ParseError { line: reader.line, kind: :wrong_cell_count }
      }

      if reader.row.all(cell => cell.is_blank()) { continue }

      cells: List<Text> = positions.map(position => copy unicode.trim(reader.row[position]))
      {
        @check_not_joined(reader.row, separator, name: reader.row[positions[0]])
        read_row(cells, reader.line, read)
      } catch mistake {
        problems.push(@problem(reader.line, mistake.message))
      }
    }
  } catch e {
    problems.push(@problem(e.line, e.kind.message().text()))
  }
}

// Two stray quotes, such as ditto marks, make the rows between them into one cell. Any file is
// checked for that in a row's number or `name`, which the headings don't have.
fn Sheet.check_not_joined(self, row: [Text], separator: csv.Separator, name: Str = "") {
  if spans_rows(name, separator, 1)
      or (@checks_every_cell and row.any(cell => spans_rows(cell, separator, row.size - 1))) {
    fail Mistake { message: "a quote joins this row to the next" }
  }
}

fn spans_rows(cell: Str, separator: csv.Separator, min_separators: Int) -> Bool {
  cell.has('\n') and cell.bytes.count(byte => byte == separator) >= min_separators
}

// This only gives the call a name, so that claims can speak of a row that was refused.
pub fn read_row(cells: [Text], line: Size, read: fn([Text], Size) fails Mistake) {
  read(cells, line)
}

// Returns a file that has loaded, or else a new one, with these rows at its end. Their cells are in
// the order of the columns, and are written in the file's own form.
pub fn Sheet.with_rows(self, earlier: Text?, rows: [List<Text>]) -> Text {
  claim if earlier is some(text) { result.starts_with(text) }

  text = earlier else "{@columns.join(",")}\n"
  separator = @separator_in(text)
  var reader = csv.reader(text, separator)
  headings = read_headings(edit reader) catch _ { panic("the file has loaded") }
  positions = @find_columns(headings) catch _ { panic("the file has loaded") }
  ending: csv.LineEnding = if text.contains("\r\n") { :crlf } else { :lf }

  var added: Text = if text.ends_with("\n") { "" } else { ending.text() }
  for row in rows {
    var cells = List.filled(headings.size, Text())
    for at, position in positions { cells[position] = row[at] }
    csv.add_exact_row(edit added, cells, separator, ending)
  }

  text + added
}

// Only the headings decide, since conditions have semicolons and bars that would mislead a guess.
fn Sheet.separator_in(self, text: Str) -> csv.Separator {
  for separator in separators {
    var reader = csv.reader(text, separator)
    headings = read_headings(edit reader) catch _ { continue }
    if @columns.all(column => headings.has(search_key(column))) { return separator }
  }

  // The headings are wrong, and reading them again will say how.
  csv.guess_separator(text)
}

// csv's `named_reader` would refuse two extra columns with one heading, though neither is read.
fn read_headings(edit reader: csv.Reader) -> List<Text> {
  if reader.next() { reader.row.map(search_key) } else { [] }
}

fn Sheet.find_columns(self, headings: [Text]) -> List<Size> {
  if @is_strict and headings.size > @columns.size {
    fail Mistake { message: "the only columns can be {@columns.join(", ")}" }
  }

  @columns.map(column => {
    key = search_key(column)
    if headings.count(heading => heading == key) > 1 {
      fail Mistake { message: "there's more than one {column} column" }
    }

    headings.find(key) else fail Mistake { message: "there's no {column} column" }
  })
}
