// Which vertices of a directed graph can be reached from its origin, as arcs open and close.
//
// A run can change the graph at a hundred thousand moments, so it isn't searched afresh. Vertices
// are ranked in the order that they were reached, and one stays reached while it has an arc from an
// *elder*, which is a vertex of lower rank. So a loop can't keep itself reached. A vertex that
// loses its last elder is given up, and comes back with a new rank if any reached vertex still
// leads to it.

pub type Vertex = Size

pub const origin: Vertex = 0

// The rank of a vertex that isn't reached, which makes it nobody's elder.
const unreached = Int.max_value()

// `targets` are the far ends of its open arcs.
type Node { rank: Int = unreached, targets: Set<Vertex> = Set() }

// How many arcs lead to a vertex. `from_elders` is only kept up while it's reached.
type Tally { from_reached: Int = 0, from_elders: Int = 0 }

pub type Reach {
  nodes: List<Node>,
  tallies: List<Tally>,
  next_rank: Int = 1,
  doubtful: List<Vertex> = [],  // those that may have lost their last elder

  // Those that may be ready to be reached. Taking them in order keeps the chains of elders short,
  // so that few vertices depend on any one arc.
  hopeful: Deque<Vertex> = Deque(),
}

// A graph with no arcs, whose size counts the origin.
pub fn Reach.new(size: Size) -> Reach {
  require size > 0

  var nodes = List.filled(size, Node {})
  nodes[origin].rank = 0
  Reach { nodes, tallies: List.filled(size, Tally {}) }
}

// The answer as of the last `settle`.
pub fn Reach.is_reached(self, vertex: Vertex) -> Bool { @nodes[vertex].rank != unreached }

pub fn Reach.set_arc(edit self, from: Vertex, to: Vertex, is_open: Bool) {
  require from < @nodes.size and to < @nodes.size

  edit targets = @nodes[from].targets
  if targets.has(to) == is_open { return }
  if is_open { _ = targets.add(to) } else { _ = targets.swap_remove(to) }
  if @nodes[from].rank == unreached { return }

  change = if is_open { 1 } else { -1 }
  @tallies[to].from_reached += change
  if @nodes[from].rank < @nodes[to].rank { @tallies[to].from_elders += change }
  if is_open { @hopeful.push_back(to) } else { @doubtful.push(to) }
}

// Catches up with the arcs, and returns the vertices whose answers may have changed.
pub fn Reach.settle(edit self) -> List<Vertex> {
  var changed = List<Vertex>()
  while @doubtful.pop() is some(vertex) {
    if vertex != origin and @is_reached(vertex) and @tallies[vertex].from_elders == 0 {
      @give_up(vertex)
      changed.push(vertex)
    }
  }

  while @hopeful.pop_front() is some(vertex) {
    if not @is_reached(vertex) and @tallies[vertex].from_reached > 0 {
      @admit(vertex)
      changed.push(vertex)
    }
  }

  changed
}

fn Reach.give_up(edit self, vertex: Vertex) {
  rank = replace(edit @nodes[vertex].rank, unreached)
  @hopeful.push_back(vertex)
  for target in @nodes[vertex].targets {
    edit tally = @tallies[target]
    tally.from_reached -= 1
    if rank < @nodes[target].rank {
      tally.from_elders -= 1
      if tally.from_elders == 0 { @doubtful.push(target) }
    }
  }
}

// It takes the highest rank, so every reached vertex is its elder, and it's the elder of none.
fn Reach.admit(edit self, vertex: Vertex) {
  @nodes[vertex].rank = @next_rank
  @next_rank += 1
  @tallies[vertex].from_elders = @tallies[vertex].from_reached
  for target in @nodes[vertex].targets {
    @tallies[target].from_reached += 1
    if @tallies[target].from_reached == 1 { @hopeful.push_back(target) }
  }
}
