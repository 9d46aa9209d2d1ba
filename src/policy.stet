// The business rules: which route a router prefers, and who may be told of it.
import ./route { Number }

// What a neighbor is to a router. The lowest rank is preferred: a customer pays for traffic, a peer
// takes it for free, and a provider charges for it.
pub table Role | rank: Int {
  customer     | 0
  peer         | 1
  provider     | 2
}

// What the router is to that neighbor.
pub table opposite(role: Role) -> Role {
  :customer => :provider
  :peer     => :peer
  :provider => :customer
}

// A router carries traffic between two neighbors only if one of them pays for it.
pub table may_offer(learned_from: Role, to: Role) -> Bool {
  :customer | _         => true
  _         | :customer => true
  _         | _         => false
}

// All that counts when two neighbors' routes are compared.
pub data Merit { role: Role, length: Size, neighbor: Number }

// The tests that are applied to two routes, in order, until one tells them apart.
pub type Criterion = relationship | length | neighbor_number

pub fn deciding_criterion(a: Merit, b: Merit) -> Criterion {
  if a.role != b.role { return :relationship }
  if a.length != b.length { :length } else { :neighbor_number }
}

// Whether `a` beats `b` by this criterion, having tied on the earlier ones.
pub spec fn wins_by(criterion: Criterion, a: Merit, b: Merit) -> Bool {
  match criterion {
    :relationship =>
      (a.role is :customer and b.role is not :customer) or (a.role is :peer and b.role is :provider)
    :length => a.role == b.role and a.length < b.length
    :neighbor_number => a.role == b.role and a.length == b.length and a.neighbor < b.neighbor
  }
}

pub spec fn is_better(a: Merit, b: Merit) -> Bool {
  wins_by(:relationship, a, b) or wins_by(:length, a, b) or wins_by(:neighbor_number, a, b)
}

pub fn beats(a: Merit, b: Merit) -> Bool {
  claim result == is_better(a, b)

  match deciding_criterion(a, b) {
    :relationship => a.role.rank < b.role.rank
    :length => a.length < b.length
    :neighbor_number => a.neighbor < b.neighbor
  }
}
