// The order of a search's neighbors, which is by distance and then by index.

// A neighbor of any kind, whose distance may be a whole number or a fraction.
pub trait Ranked: Owned + Copy {
  type Distance: Ordered + Plain
  candidate(self) -> Size
  distance(self) -> Self.Distance
}

// Whether the first candidate ranks ahead of the second.
pub inline fn precedes<Distance: Ordered + Plain>(
  distance: Distance,
  index: Size,
  other_distance: Distance,
  other_index: Size,
) -> Bool {
  distance < other_distance or (distance == other_distance and index < other_index)
}

pub inline fn is_beyond<Distance: Ordered + Plain>(distance: Distance, limit: Distance?) -> Bool {
  limit is some(farthest) and distance > farthest
}

// The rest is what the claims say. It doesn't call those two, or a slip in them would be proved.

// Each of the neighbors is nearer than this candidate, or is as near and has a lower index.
pub spec fn all_precede<Found: Ranked>(
  neighbors: [Found],
  distance: Found.Distance,
  index: Int,
) -> Bool {
  every neighbor in neighbors {
    neighbor.distance() < distance
      or (neighbor.distance() == distance and neighbor.candidate() < index)
  }
}

pub spec fn is_in_order<Found: Ranked>(neighbors: [Found]) -> Bool {
  every at, neighbor in neighbors {
    all_precede(neighbors[..at], neighbor.distance(), neighbor.candidate())
  }
}

pub spec fn is_listed<Found: Ranked>(neighbors: [Found], index: Int) -> Bool {
  any neighbor in neighbors { neighbor.candidate() == index }
}

pub spec fn is_within<Distance: Ordered + Plain>(distance: Distance, limit: Distance?) -> Bool {
  if limit is some(farthest) { distance <= farthest } else { true }
}
