import ./earth { Position }
import ./survey { Reading }

fn echo_at(x: Int, y: Int, z: Int, depth: Int) -> Echo {
  position = Position { latitude: 0.0, longitude: 0.0 }
  reading = Reading { line: 2, time: Moment.epoch(), position, depth: 1 }
  Echo { reading, at: Location { x, y, z }, depth }
}

test "a witness is within 5 m, and at most 1 m deeper" {
  (y, depth, is_wanted) = each(
    (4 * metre, 4000, true),
    (4 * metre, 4001, false),
    (4 * metre + 1, 3000, false),
    (0, -9000, true),
  )
  echoes = [echo_at(0, 0, 0, 3000), echo_at(-3 * metre, y, 0, depth)]
  expect Witnesses(echoes).bear_out(0) == is_wanted
}

type Metres = Int where -7 <= it <= 7

test "the search agrees with trying every other echo" (
  rows: List<(Metres, Metres, Metres, Metres)>,
) {
  echoes = rows.map(((x, y, z, depth)) => echo_at(x * metre, y * metre, z * metre, depth * 1000))
  witnesses = Witnesses(echoes)
  for index, (x, y, z, depth) in rows {
    with_itself = rows.count(other => {
      (other.0 - x).pow(2) + (other.1 - y).pow(2) + (other.2 - z).pow(2) <= 25
        and other.3 <= depth + 1
    })

    expect witnesses.bear_out(index) == (with_itself > 1)
  }
}
