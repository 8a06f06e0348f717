// Finds a scene log's rows and columns in a CSV file. What they mean is left to scene_log.stet.
import csv
import unicode

// A row's values as they were typed, without the spaces around them. The header is number 1.
pub data Row {
  number: Int,
  episode: Text,
  kind: Text,
  start: Text,
  end: Text,
  name: Text,
  retells: Text,
  title: Text,
}

// One thing that's wrong with a row, as a sentence.
pub data Complaint { row: Int, reason: Text }

pub data Sheet { rows: List<Row> = [], complaints: List<Complaint> = [] }

const columns = ["episode", "kind", "in", "out", "name", "retells", "title"]
const optional_columns = ["retells", "title"]

// A name may have a quote in it, and a quoted value may have spaces around it.
const leniency = csv.Leniency { quotes: :allow_stray, trim_around_quotes: true }

pub fn read(text: Str) -> Sheet {
  repaired = csv.repair(text, ',', leniency)
  var reader = csv.reader(repaired, ',')
  header = read_header(edit reader) catch problem {
    return Sheet { complaints: [unreadable(1, problem)] }
  }

  var sheet = Sheet {
    complaints: header_faults(header).map(reason => Complaint { row: 1, reason }),
  }

  if not sheet.complaints.is_empty() { return sheet }

  rows_above = reader.row_number - 1
  loop {
    has_row = reader.next() catch problem {
      sheet.complaints.push(unreadable(reader.row_number - rows_above, problem))
      return sheet
    }

    if not has_row { break }
    if row_from(reader.row_number - rows_above, header, reader.row) is some(row) {
      sheet.rows.push(row)
    }
  }

  if sheet.rows.is_empty() {
    sheet.complaints.push(Complaint { row: 1, reason: "There are no scenes under the header." })
  }

  sheet
}

// The names in the first row that isn't blank.
fn read_header(edit reader: csv.Reader) -> List<Text> {
  while reader.next() {
    names = reader.row.map(cell => unicode.trim(cell).lower_ascii())
    if names.any(name => not name.is_empty()) { return names }
  }

  []
}

fn header_faults(header: [Text]) -> List<Text> {
  if header.is_empty() { return ["The file is empty."] }
  var faults = List<Text>()
  for column in columns {
    count = header.count(name => name == column)
    if count > 1 {
      faults.push("The header has more than one “{column}” column.")
    }

    if count == 0 and not optional_columns.has(column) {
      faults.push("The header has no “{column}” column.")
    }
  }

  faults
}

// This is none if the row is blank in all of the columns that matter.
fn row_from(number: Int, header: [Text], cells: [Text]) -> Row? {
  values = columns.map(column => value_in(column, header, cells))
  if values.all(value => value.is_empty()) { return none }
  [episode, kind, start, end, name, retells, title] = values else panic("there are seven columns")
  Row { number, episode, kind, start, end, name, retells, title }
}

// An optional column may be missing, and a row may leave off its last cells.
fn value_in(column: Str, header: [Text], cells: [Text]) -> Text {
  place = header.find_where(name => name == column) else return ""
  unicode.trim(cells.get(place) else return "")
}

fn unreadable(row: Int, problem: csv.ParseError) -> Complaint {
  Complaint { row, reason: "The file can't be read from here on, since {problem.kind.message()}." }
}
