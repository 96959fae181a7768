// Finds whether a second reading bears out a shallow one.
//
// A boat at anchor puts a great many echoes in one place, and searching them all for each spike
// would take n squared steps. But the shallowest echo in a small cube bears out all the others
// there, so only one echo in each small cube ever needs a search.
import ./space { Location, are_within, metre }
import ./track { Echo }

pub spec fn bears_out(witness: Echo, suspect: Echo) -> Bool {
  are_within(5, witness.at, suspect.at) and witness.depth - suspect.depth <= 1000
}

pub spec fn is_borne_out(echoes: [Echo], index: Int) -> Bool {
  0 <= index < echoes.size
    and any other in 0..echoes.size { other != index and bears_out(echoes[other], echoes[index]) }
}

const reach = 5 * metre

// No two places in a small cube are out of reach of each other.
const small_side = reach / 2

// Everything within reach of one place is in eight large cubes.
const large_side = 2 * reach

type Cube = (Int, Int, Int)

fn small_cube(at: Location) -> Cube {
  (at.x.floor_div(small_side), at.y.floor_div(small_side), at.z.floor_div(small_side))
}

fn large_cube(at: Location) -> Cube {
  (at.x.floor_div(large_side), at.y.floor_div(large_side), at.z.floor_div(large_side))
}

fn large_cubes_around(at: Location) -> [Cube; 8] {
  claim every other: Location {
    if are_within(5, other, at) { result.has(large_cube(other)) }
  }

  prove every other: Location {
    if are_within(5, other, at) {
      (other.x - at.x).abs() <= reach
        and (other.y - at.y).abs() <= reach
        and (other.z - at.z).abs() <= reach
    }
  }

  x = (at.x - reach).floor_div(large_side)
  y = (at.y - reach).floor_div(large_side)
  z = (at.z - reach).floor_div(large_side)
  [
    (x, y, z),
    (x, y, z + 1),
    (x, y + 1, z),
    (x, y + 1, z + 1),
    (x + 1, y, z),
    (x + 1, y, z + 1),
    (x + 1, y + 1, z),
    (x + 1, y + 1, z + 1),
  ]
}

// The maps hold indexes of echoes.
pub type Witnesses {
  pub readonly echoes: [Echo],
  shallowest_by_small_cube: Map<Cube, Size>,
  all_by_large_cube: Map<Cube, List<Size>>,
}
  claim every index, echo in @echoes {
    @all_by_large_cube.get(large_cube(echo.at)) is some(indexes) and indexes.has(index)
  }

pub fn Witnesses.new(echoes: [Echo]) -> Witnesses {
  var shallowest_by_small_cube = Map<Cube, Size>(), all_by_large_cube = Map<Cube, List<Size>>()
  for index, echo in echoes {
    all_by_large_cube.get_or_insert(large_cube(echo.at), []).push(index)
    edit shallowest = shallowest_by_small_cube.get_or_insert(small_cube(echo.at), index)
    if echo.depth < echoes[shallowest].depth { shallowest = index }
  }

  Witnesses { echoes, shallowest_by_small_cube, all_by_large_cube }
}

pub fn Witnesses.bear_out(self, suspect: Int) -> Bool {
  require 0 <= suspect < @echoes.size
  claim result == is_borne_out(@echoes, suspect)

  at = @echoes[suspect].at
  if @is_witness(@shallowest_by_small_cube[small_cube(at)], suspect) { return true }
  large_cubes_around(at).any(cube => {
    @all_by_large_cube.get(cube) is some(others)
      and others.any(other => @is_witness(other, suspect))
  })
}

fn Witnesses.is_witness(self, other: Int, suspect: Int) -> Bool {
  other != suspect
    and @echoes[other].depth <= @echoes[suspect].depth + 1000
    and @echoes[other].at.is_within(reach / metre, @echoes[suspect].at)
}
