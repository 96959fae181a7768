// Joins points into their Delaunay triangles, by Guibas and Stolfi's divide and conquer. It takes
// n log n steps even on straight tracks, where inserting a point at a time can take n squared.
import ./plane { Point, is_in_circle, turn }

// Returns each triangle as the indexes of its corners, counterclockwise. The points have to be
// distinct, and sorted by x and then y.
pub fn triangulate(points: [Point]) -> List<(Size, Size, Size)> {
  require every i in 1..points.size {
    (points[i - 1].x, points[i - 1].y) < (points[i].x, points[i].y)
  }

  if points.size < 3 { return [] }
  var mesh = Mesh { points }
  _ = mesh.build(0, points.size)
  mesh.triangles()
}

// An edge has a direction. The two directions of one line are stored side by side.
type Edge = Size

fn twin(edge: Edge) -> Edge {
  if edge % 2 == 0 { edge + 1 } else { edge - 1 }
}

// The edges that leave one point form a ring, in which `next` goes counterclockwise.
data Link { origin: Size, next: Edge, previous: Edge }

type Mesh { points: [Point], links: List<Link> = [], removed: List<Edge> = [] }

fn Mesh.from(self, edge: Edge) -> Point { @points[@links[edge].origin] }
fn Mesh.to(self, edge: Edge) -> Point { @from(twin(edge)) }
fn Mesh.next(self, edge: Edge) -> Edge { @links[edge].next }
fn Mesh.previous(self, edge: Edge) -> Edge { @links[edge].previous }

// Returns the edge that follows this one around the face on its left.
fn Mesh.following(self, edge: Edge) -> Edge { @previous(twin(edge)) }

// Is positive if the point is on the edge's left, and negative if it's on its right.
fn Mesh.side(self, edge: Edge, point: Point) -> Int { turn(@from(edge), @to(edge), point) }

// Adds an edge that isn't in a ring with any other yet.
fn Mesh.add(edit self, from: Size, to: Size) -> Edge {
  edge = @removed.pop() else @links.size
  @links.grow_to(edge + 2, Link { origin: 0, next: 0, previous: 0 })
  @links[edge] = Link { origin: from, next: edge, previous: edge }
  @links[edge + 1] = Link { origin: to, next: edge + 1, previous: edge + 1 }
  edge
}

// Joins the rings of two edges, or splits their ring if they share one.
fn Mesh.splice(edit self, a: Edge, b: Edge) {
  (after_a, after_b) = (@next(a), @next(b))
  @links[a].next = after_b
  @links[b].next = after_a
  @links[after_b].previous = a
  @links[after_a].previous = b
}

// Adds an edge from the end of a to the start of b, across the face on their left.
fn Mesh.connect(edit self, a: Edge, b: Edge) -> Edge {
  edge = @add(@links[twin(a)].origin, @links[b].origin)
  @splice(edge, @following(a))
  @splice(twin(edge), b)
  edge
}

fn Mesh.remove(edit self, edge: Edge) {
  @splice(edge, @previous(edge))
  @splice(twin(edge), @previous(twin(edge)))
  @removed.push(min(edge, twin(edge)))
}

// Two edges of a convex hull. One leaves its first point counterclockwise, and the other leaves its
// last point clockwise.
data Hull { first: Edge, last: Edge }

// Triangulates two or more of the points.
fn Mesh.build(edit self, start: Size, end: Size) -> Hull {
  if end - start > 3 {
    middle = (start + end) / 2
    left = @build(start, middle)
    right = @build(middle, end)
    return @merge(left, right)
  }

  a = @add(start, start + 1)
  if end - start == 2 { return Hull { first: a, last: twin(a) } }

  b = @add(start + 1, start + 2)
  @splice(twin(a), b)
  bend = @side(a, @to(b))
  if bend == 0 { return Hull { first: a, last: twin(b) } }

  c = @connect(b, a)
  if bend > 0 { Hull { first: a, last: twin(b) } } else { Hull { first: twin(c), last: c } }
}

fn Mesh.merge(edit self, left: Hull, right: Hull) -> Hull {
  // Walk down both hulls to the tangent below them.
  var on_left = left.last, on_right = right.first
  loop {
    if @side(on_left, @from(on_right)) > 0 {
      on_left = @following(on_left)
    } else if @side(on_right, @from(on_left)) < 0 {
      on_right = @next(twin(on_right))
    } else {
      break
    }
  }

  base = @connect(twin(on_right), on_left)
  hull = Hull {
    first: if @from(on_left) == @from(left.first) { twin(base) } else { left.first },
    last: if @from(on_right) == @from(right.last) { base } else { right.last },
  }

  @stitch(base)
  hull
}

// Joins two halves with one triangle after another, upward from an edge that runs from the right
// half to the left.
fn Mesh.stitch(edit self, lowest: Edge) {
  var base = lowest
  loop {
    left = @candidate(base, :left)
    right = @candidate(base, :right)
    (can_left, can_right) = (@rises(left, base), @rises(right, base))
    if not can_left and not can_right { return }

    takes_right =
      not can_left or (can_right and is_in_circle(@to(left), @from(left), @from(right), @to(right)))
    base = if takes_right { @connect(right, twin(base)) } else { @connect(twin(base), twin(left)) }
  }
}

fn Mesh.rises(self, edge: Edge, base: Edge) -> Bool { @side(base, @to(edge)) < 0 }

type Half = left | right

// Returns the edge that one half offers for the triangle above `base`, after removing any that
// the other half has shown not to be Delaunay.
fn Mesh.candidate(edit self, base: Edge, half: Half) -> Edge {
  var edge = if half is :left { @next(twin(base)) } else { @previous(base) }
  if not @rises(edge, base) { return edge }
  loop {
    beyond = if half is :left { @next(edge) } else { @previous(edge) }
    if not is_in_circle(@to(base), @from(base), @to(edge), @to(beyond)) { return edge }
    @remove(edge)
    edge = beyond
  }
}

fn Mesh.triangles(self) -> List<(Size, Size, Size)> {
  var found = List<(Size, Size, Size)>()
  for a in 0..@links.size {
    b = @following(a)
    c = @following(b)

    // The outside of a three-sided hull is a face too, but it runs clockwise.
    if a < b and a < c and @following(c) == a and @side(a, @to(b)) > 0 {
      found.push((@links[a].origin, @links[b].origin, @links[c].origin))
    }
  }

  found
}
