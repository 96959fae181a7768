// Reads the team's CSV files. Columns are found by name, and any others are ignored.
import csv
import ./cleaning { RawReading }
import ./earth { Latitude, Longitude, Position }
import ./sites { Site }
import ./survey { Reading }
import ./tide
import ./units { DepthInMetres, HeightInMetres, LoggedDepth, millimetres }

data ReadingRow { time: Moment, latitude: Latitude, longitude: Longitude, depth: DepthInMetres }
ReadingRow is csv.Csv

data RawRow { time: Moment, latitude: Text, longitude: Text, depth: Text }
RawRow is csv.Csv

data TideRow { time: Moment, height: HeightInMetres }
TideRow is csv.Csv

type Name = Text where not it.is_blank(), "can't be blank"
data SiteRow { name: Name, latitude: Latitude, longitude: Longitude }
SiteRow is csv.Csv

pub fn readings(text: Str) -> List<Reading> {
  var found = List<Reading>()
  each_row<ReadingRow>(text, (row, line) => {
    position = Position { latitude: row.latitude, longitude: row.longitude }
    found.push(Reading { line, time: row.time, position, depth: millimetres(row.depth) })
  })

  found
}

// Reads a sounder's own log, in which a position or a depth may be anything.
pub fn raw_readings(text: Str) -> List<RawReading> {
  var found = List<RawReading>()
  each_row<RawRow>(text, (row, line) => {
    found.push(RawReading {
      line,
      time: row.time,
      position: row.position(),
      depth: row.logged_depth(),
    })
  })

  found
}

fn RawRow.position(self) -> Position? {
  Position {
    latitude: try Latitude.of(try @latitude.to_float()),
    longitude: try Longitude.of(try @longitude.to_float()),
  }
}

fn RawRow.logged_depth(self) -> LoggedDepth? {
  millimetres(try DepthInMetres.of(try @depth.to_float()))
}

pub fn tide_table(text: Str) -> tide.Table {
  var rows = List<tide.Row>()
  each_row<TideRow>(text, (row, _) => {
    rows.push(tide.Row { time: row.time, height: millimetres(row.height) })
  })

  tide.Table(rows)
}

pub fn dive_sites(text: Str) -> List<Site> {
  var found = List<Site>()
  each_row<SiteRow>(text, (row, line) => {
    position = Position { latitude: row.latitude, longitude: row.longitude }
    found.push(Site { line, name: one_line(row.name), position })
  })

  found
}

// Turns line breaks and other control characters into spaces.
pub fn one_line(text: Str) -> Text {
  var safe = ""
  for char in text.chars {
    safe.push_char(if char.is_unsafe_to_print() { ' ' } else { char })
  }

  safe.words().list().join(" ")
}

pub data HeaderError { column: Text, line: Int }

HeaderError is Shown {
  fn text(self) -> Text {
    "the header needs exactly one column for {@column}, on line {@line}"
  }
}

pub data QuotedRows { line: Int }

QuotedRows is Shown {
  fn text(self) -> Text { "a quoted cell may hold whole rows, on line {@line}" }
}

// Passes each row to `handle`, along with its line number. It reads by lines, since a csv.Reader
// would stop at a repeated heading, or at an empty row that isn't as long as the header.
fn each_row<T: csv.Csv + Owned>(text: Str, handle: fn(T, Int)) {
  (header, header_end) = read_header(text, csv.column_names<T>()) else return
  var reader = csv.named_line_reader(',')
  reader.max_row_bytes += text.size
  for index, line in text.lines() {
    // The tidy header stands in for the file's, with blank lines to keep the numbering.
    given = if index >= header_end { line } else if index == 0 { header[..] } else { "" }
    match reader.add_line(given) {
      :need_input => {}
      :row if is_empty(reader.row) => {}
      :row => {
        refuse_quoted_rows(reader.row, reader)
        handle(reader.decode<T>(csv.RecordOptions { trim_cells: true }), reader.line)
      }
      :invalid(:wrong_cell_count) => for row in csv.rows(reader.raw_lines().utf8_lossy(), ',') {
        refuse_quoted_rows(row, reader)
        if not is_empty(row) {
          fail csv.ParseError { line: reader.error_line(), kind: :wrong_cell_count }
        }
      }
      :invalid(kind) => fail csv.ParseError { line: reader.error_line(), kind }
    }
  }

  if reader.end() is :invalid(kind) { fail csv.ParseError { line: reader.error_line(), kind } }
}

// Two ditto marks make one quoted cell of all that's between them, which is valid CSV.
fn refuse_quoted_rows(row: [Text], reader: csv.LineReader) {
  if row.any(
    cell => cell.count(",") >= reader.names.size - 1 and (cell.has('\n') or cell.has('\r'))
  ) {
    fail QuotedRows { line: reader.line }
  }
}

// Returns the header with just the wanted columns named, and the number of its last line. Returns
// none for a file with nothing in it.
fn read_header(text: Str, wanted: [Text]) -> (Text, Int)? {
  var reader = csv.reader(text, ',')
  while reader.next() {
    if is_empty(reader.row) { continue }
    names = reader.row.map(heading => column_name(heading))
    for column in wanted {
      if names.count(name => name == column) != 1 { fail HeaderError { column, line: reader.line } }
    }

    header = names.map(name => if wanted.has(name) { name } else { "" }).join(",")
    return (header, reader.line + reader.row.sum(heading => heading.count("\n")))
  }

  none
}

// Spreadsheets export rows of empty cells.
fn is_empty(row: [Text]) -> Bool { row.all(cell => cell.is_blank()) }

fn column_name(heading: Str) -> Text {
  name = heading.trim().lower_ascii()
  match name {
    "lat" => "latitude"
    "lon" | "lng" | "long" => "longitude"
    else => name
  }
}
