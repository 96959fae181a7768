const other_headings: List<Text> = ["unit", "Unit", "", "\"two\nlines\"", "depth"]
const empty_rows: List<Text> = ["", " ", ",", ",,", "\"\", ,\t,,,,,,,,"]

type Choice = Int where 0 <= it < 5

test "other columns and empty rows change nothing but the line numbers" (
  others: List<Choice>,
  above: List<Choice>,
  between: List<Choice>,
) {
  (mark, ending) = (each("", "\u{feff}"), each("\n", "\r\n"))
  headings = others.map(choice => "{other_headings[choice]},").join("")
  cells = "\"x\n,\n\",".repeat(others.size)
  var text =
    "{mark}{above.map(choice => empty_rows[choice] + ending).join("")}Lon,{headings}name,lat"
  var wanted = List<Site>()
  for name in ["Mooring", "Wall"] {
    text.add(ending + between.map(choice => empty_rows[choice] + ending).join(""))
    position = Position { latitude: 1.0, longitude: 2.0 }
    wanted.push(Site { line: text.count("\n") + 1, name, position })
    text.add("2,{cells}{name},1")
  }

  expect dive_sites(text) == wanted
}

test "a header has to name each column once, whether or not a row follows" {
  counts = [each(0..3), each(0..3), each(0..3)]
  var text = "{"name,".repeat(counts[0])}{"lat,".repeat(counts[1])}{"lon,".repeat(counts[2])}note\n"
  rows = each(0, 1)
  text.add("{"1,".repeat(counts.sum())}1\n".repeat(rows))
  if counts == [1, 1, 1] {
    expect dive_sites(text).size == rows
  } else {
    expect dive_sites(text) fails
  }
}

test "a file that's cut short is refused" {
  expect dive_sites(
    "name,lat,lon,note\nWall,1,2,x\n{each("Cave,1,2", "Cave,1,2,\"x", "Cave")}"
  ) fails
}

test "a raw log has a number exactly where a tidy one would accept it, and the same number" {
  cell = each(
    "4",
    " 4.5\t",
    "+4",
    ".5",
    "5.",
    "1e1",
    "1E-2",
    "-0",
    "007",
    "\"4\"",
    "1.500",
    "0.0005",
    "90",
    "90.001",
    "-180",
    "180.1",
    "11000",
    "11000.001",
    "1e999",
    "1e-999",
    "",
    " ",
    "-",
    "NaN",
    "inf",
    "0x10",
    "1_0",
    "4 m",
    "\"4,5\"",
    "\"4\n\"",
    "null",
  )
  text = "time,lat,lon,depth\n2027-01-05T10:00:00Z,{each("{cell},2,3", "1,{cell},3", "1,2,{cell}")}"
  whole = raw_readings(text).filter_map(raw => {
    Reading { line: raw.line, time: raw.time, position: try raw.position, depth: try raw.depth }
  })

  expect raw_readings(text).size == 1
  expect whole == (readings(text) catch _ { List<Reading>() })
}

type Note = plain | ditto | two_lines | commas
type Column = Int where 0 <= it <= 6

table note_text(note: Note) -> Str {
  :plain     => "sand"
  :ditto     => "\""
  :two_lines => "\"a, b, c,\nd, e, f\""
  :commas    => "\"a, b, c, d, e, f, g\""
}

test "whatever its notes are, a file gives every row or is refused" (
  first: Note,
  others: List<Note>,
  column: Column,
) {
  notes = [first] + others + [Note.plain]
  var rows: List<List<Text>> = [["time", "lat", "lon", "depth", "height", "name"]]
  rows[0].insert(column, "notes")
  for index, note in notes {
    rows.push(["{Moment.epoch() + 1m * index}", "1", "2", "3", "0", "Wall"])
    rows[index + 1].insert(column, note_text(note))
  }

  text = rows.map(row => row.join(",")).join(each("\n", "\r\n"))
  counts = [
    some(readings(text).size) catch _ { none },
    some(raw_readings(text).size) catch _ { none },
    some(tide_table(text).rows.size) catch _ { none },
    some(dive_sites(text).size) catch _ { none },
  ]
  wanted = if notes.has(:ditto) { none } else { some(notes.size) }
  expect counts.all(count => count == wanted)
}

test "a cell of several lines is refused once it has a row's commas, counting every column" {
  (header, ending) = ("\nname,lat,lon,,note\n\n", each("\n", "\r\n", "\r"))
  expect dive_sites("{header}\"Two\nlines\",1,2,,\",,{ending},\"").size == 1
  expect dive_sites("{header}\"Two\nlines\",1,2,,\",,{ending},,\"") fails QuotedRows { line: 4 }
}

test "ditto marks get the blame for a row that they've broken" {
  rows = each(
    "Wall,\",2,,\nCave,\",2,,",
    "Wall,1,2,\",\nCave,1,2,,\"",
    "Wall,1,2,,\"\nArch,1,2,,\nCave,1,2,\",",
  )
  expect dive_sites("name,lat,lon,boat,note\n{rows}\n") fails QuotedRows { line: 2 }
}
