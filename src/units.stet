// The units that depths are kept in. They're whole millimetres, so comparing them is exact.

// A height above the tide table's datum. The largest tides on Earth span about 16 m.
pub type Height = Int where -100_000 <= it <= 100_000

// A depth below the sounder, down to the deepest trench.
pub type LoggedDepth = Int where 0 <= it <= 11_000_000

// The sounder's depth below the boat's waterline.
pub type Draft = Int where 0 <= it <= 10_000

// A depth below the boat's waterline.
pub type MeasuredDepth = Int where 0 <= it <= 11_010_000

// A depth below the chart's water level. It's negative where the reef stands above that level.
pub type Depth = Int where -200_000 <= it <= 11_210_000

// Returns the nearest whole number of millimetres.
pub fn millimetres(metres: F64) -> Int {
  (metres * 1000.0).round().to_int() else panic("its range was checked when it was read")
}

// Returns millimetres as metres, with no more decimals than it needs.
pub fn metres_text(millimetres: Int) -> Text { thousandths_text(millimetres) }

pub fn thousandths_text(count: Int) -> Text {
  Thousandths.units(count).text().without_trailing_zeros()
}

type Thousandths = Decimal(3)

// The same ranges in metres, for numbers that come from a file or the command line.
pub type HeightInMetres = F64 where -100.0 <= it <= 100.0, "must be from -100 to 100 metres"
pub type DepthInMetres = F64 where 0.0 <= it <= 11_000.0, "must be from 0 to 11,000 metres"
pub type DraftInMetres = F64 where 0.0 <= it <= 10.0, "must be from 0 to 10 metres"

expect millimetres(12.3) == 12_300
expect metres_text(-2_500) == "-2.5" and metres_text(30_000) == "30" and metres_text(0) == "0"
