// Reads the team's CSV files. Columns are found by name, and any others are ignored.
import csv
import ./earth { Latitude, Longitude, Position }
import ./sites { Site }
import ./survey { Reading }
import ./tide
import ./units { DepthInMetres, HeightInMetres, millimetres }

data ReadingRow { time: Moment, latitude: Latitude, longitude: Longitude, depth: DepthInMetres }
ReadingRow is csv.Csv

data TideRow { time: Moment, height: HeightInMetres }
TideRow is csv.Csv

type Name = Text where not it.is_blank(), "can't be blank"
data SiteRow { name: Name, latitude: Latitude, longitude: Longitude }
SiteRow is csv.Csv

pub fn readings(text: Str) -> List<Reading> {
  var found = List<Reading>()
  each_row<ReadingRow>(text, (row, line) => {
    position = Position { latitude: row.latitude, longitude: row.longitude }
    found.push(Reading { line, time: row.time, position, depth: millimetres(row.depth) })
  })

  found
}

pub fn tide_table(text: Str) -> tide.Table {
  var rows = List<tide.Row>()
  each_row<TideRow>(text, (row, _) => {
    rows.push(tide.Row { time: row.time, height: millimetres(row.height) })
  })

  tide.Table(rows)
}

pub fn dive_sites(text: Str) -> List<Site> {
  var found = List<Site>()
  each_row<SiteRow>(text, (row, line) => {
    position = Position { latitude: row.latitude, longitude: row.longitude }
    found.push(Site { line, name: one_line(row.name), position })
  })

  found
}

// Turns line breaks and other control characters into spaces.
pub fn one_line(text: Str) -> Text {
  var safe = ""
  for char in text.chars {
    safe.push_char(if char.is_unsafe_to_print() { ' ' } else { char })
  }

  safe.words().list().join(" ")
}

// Passes each row to `handle`, along with its line number.
fn each_row<T: csv.Csv + Owned>(text: Str, handle: fn(T, Int)) {
  var reader = csv.named_reader(text, ',')
  reader.rename_columns(column_name)
  while reader.next() {
    // Spreadsheets export rows of empty cells.
    if reader.row.all(cell => cell.is_blank()) { continue }
    handle(reader.decode<T>(csv.RecordOptions { trim_cells: true }), reader.line)
  }
}

fn column_name(heading: Str) -> Text {
  name = heading.trim().lower_ascii()
  match name {
    "lat" => "latitude"
    "lon" | "lng" | "long" => "longitude"
    else => name
  }
}
