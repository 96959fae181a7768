// The units that depths are kept in. They're whole millimetres, so comparing them is exact.

// A height above the tide table's datum. The largest tides on Earth span about 16 m.
pub type Height = Int where -100_000 <= it <= 100_000

// A depth below the boat's waterline, down to the deepest trench.
pub type MeasuredDepth = Int where 0 <= it <= 11_000_000

// A depth below the chart's water level. It's negative where the reef stands above that level.
pub type Depth = Int where -200_000 <= it <= 11_200_000
