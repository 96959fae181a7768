// The dive sites, and the bearings and distances between them.
import ./earth { Position }

pub data Site { line: Int, name: Text, position: Position }

// How far east of true north a compass points, in degrees.
pub type Variation = F64 where -180.0 <= it <= 180.0, "must be from -180 to 180 degrees"

pub type Bearing = Int where 0 <= it < 360

// `from` and `to` are indexes in the list of sites. Two sites at one spot have no bearings.
pub data Leg { from: Size, to: Size, metres: Int, bearings: Bearings? }
pub data Bearings { out: Bearing, back: Bearing }

// Returns a leg from each site to each later one.
pub fn every_pair(sites: [Site], variation: Variation?) -> List<Leg> {
  var legs = List<Leg>()
  for from in 0..sites.size {
    for to in from + 1..sites.size { legs.push(leg(sites, from, to, variation)) }
  }

  legs
}

// Returns a leg from each site to the next.
pub fn in_order(sites: [Site], variation: Variation?) -> List<Leg> {
  var legs = List<Leg>()
  for to in 1..sites.size { legs.push(leg(sites, to - 1, to, variation)) }
  legs
}

fn leg(sites: [Site], from: Size, to: Size, variation: Variation?) -> Leg {
  (start, end) = (sites[from].position, sites[to].position)
  metres = whole(earth.distance(start, end))
  bearings = Bearings { out: steer(start, end, variation), back: steer(end, start, variation) }
  Leg { from, to, metres, bearings: if metres == 0 { none } else { bearings } }
}

fn steer(from: Position, to: Position, variation: Variation?) -> Bearing {
  whole(earth.bearing(from, to) - (variation else 0.0)).floor_mod(360)
}

fn whole(number: F64) -> Int { number.round().to_int() else panic("positions are finite") }

// Returns a site's letter: A to Z, and then AA, AB and so on.
pub fn letter(index: Size) -> Text {
  last = "{Char(u8('A' + index % 26))}"
  if index < 26 { last } else { letter(index / 26 - 1) + last }
}

// Says which north the bearings are from.
pub fn heading(variation: Variation?) -> Text {
  degrees = variation else return "True bearings"
  "Magnetic, variation {degrees.abs().round_to(1)}°{if degrees < 0.0 { "W" } else { "E" }}"
}

// The legs' table has four columns, which line up in a monospace font.
pub fn column_names() -> Text { row("Leg", "Out", "Back", "Distance") }

pub fn Leg.row(self) -> Text {
  (out, back) = match @bearings {
    some(both) => ("{both.out.zero_pad(3)}°", "{both.back.zero_pad(3)}°")
    none => ("-", "-")
  }

  row("{letter(@from)}-{letter(@to)}", out, back, "{@metres} m")
}

fn row(name: Str, out: Str, back: Str, distance: Str) -> Text {
  "{name.pad_end(5)} {out.pad_end(4)}  {back.pad_end(4)} {distance.pad_start(9)}"
}
