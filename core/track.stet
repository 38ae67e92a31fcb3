// Bins that lie along a line or around a circle, where a move costs the distance that it travels.

pub type Circumference = Int where it >= 1

// The position of each source, and of each target. A line has no circumference.
pub data Track { from: List<Int>, to: List<Int>, circumference: Circumference? = none }
  where from.all(at => is_on_track(at, circumference)), to.all(at => is_on_track(at, circumference))

// A source or a target, by its index.
pub data Stop { position: Int, is_source: Bool, bin: Size }

pub fn is_on_track(position: Int, circumference: Circumference?) -> Bool {
  if circumference is some(length) { 0 <= position < length } else { true }
}

// Makes a circle, on which positions that are whole laps apart are the same.
pub fn Track.circle(from: [Int], to: [Int], circumference: Circumference) -> Track {
  claim result.from.size == from.size and result.to.size == to.size
  claim every source in 0..from.size {
    every target in 0..to.size {
      result.exact_distance(result.from[source], result.to[target])
        == distance_around(from[source], to[target], circumference)
    }
  }

  Track {
    from: from.map(position => position.floor_mod(circumference)),
    to: to.map(position => position.floor_mod(circumference)),
    circumference,
  }
}

// The shorter of the two ways around a circle.
pub spec fn distance_around(a: Int, b: Int, circumference: Circumference) -> Int {
  min((a - b).floor_mod(circumference), (b - a).floor_mod(circumference))
}

proof fn laps_do_not_matter(a: Int, b: Int, lap: Circumference) {
  about distance_around(a, b, lap)
  spec direct = max(a.floor_mod(lap) - b.floor_mod(lap), b.floor_mod(lap) - a.floor_mod(lap))

  claim distance_around(a, b, lap) == min(direct, lap - direct)

  difference_of_remainders(a, b, lap)
}

proof fn difference_of_remainders(a: Int, b: Int, lap: Circumference) {
  spec difference = a.floor_mod(lap) - b.floor_mod(lap)

  claim (a - b).floor_mod(lap) == if difference < 0 { difference + lap } else { difference }
}

pub inline fn Track.distance(self, a: Int, b: Int) -> u64 {
  claim result == @exact_distance(a, b)

  direct = u64(i128(max(a, b)) - min(a, b))
  if @circumference is some(length) { min(direct, u64(length) - direct) } else { direct }
}

pub spec fn Track.exact_distance(self, a: Int, b: Int) -> Int {
  direct = max(a - b, b - a)
  if @circumference is some(length) { min(direct, length - direct) } else { direct }
}

// All of the sources and targets, in order of position.
pub fn Track.stops(self) -> List<Stop> {
  claim @has_stops(result)

  var stops = stops_at(@from, true) + stops_at(@to, false)
  stops.sort_by_int(stop => stop.position)
  stops
}

pub spec fn Track.has_stops(self, stops: [Stop]) -> Bool {
  (every later in 0..stops.size {
    every earlier in 0..later { stops[earlier].position <= stops[later].position }
  })
    and (every stop in stops {
      stop.bin < if stop.is_source { @from.size } else { @to.size }
    })
    and (every bin, position in @from { stops.has(Stop { position, is_source: true, bin }) })
    and (every bin, position in @to { stops.has(Stop { position, is_source: false, bin }) })
}

fn stops_at(positions: [Int], is_source: Bool) -> List<Stop> {
  List.filled_by(positions.size, bin => Stop { position: positions[bin], is_source, bin })
}

// Checks that no source is higher above a target than the distance between them. It takes one pass
// over the stops, in place of a test for each pair.
pub fn Track.check_drops(
  self,
  stops: [Stop],
  source_heights: [i128],
  target_heights: [i128],
) -> Bool {
  require source_heights.size == @from.size, target_heights.size == @to.size
  proved require @has_stops(stops)
  claim if result {
    every from in 0..@from.size {
      every to in 0..@to.size {
        source_heights[from] - target_heights[to] <= @exact_distance(@from[from], @to[to])
      }
    }
  }

  var sources = Extremes {}, targets = Extremes {}
  for at, stop in stops {
    invariant every done in stops[..at] {
      if done.is_source {
        sources.covers(source_heights[done.bin], done.position)
      } else {
        targets.covers(-target_heights[done.bin], done.position)
      }
    }

    invariant every source in stops[..at] {
      every target in stops[..at] {
        if source.is_source and not target.is_source {
          source_heights[source.bin] - target_heights[target.bin]
            <= @exact_distance(source.position, target.position)
        }
      }
    }

    if stop.is_source {
      height = source_heights[stop.bin]
      if not targets.allows(height, stop.position, @circumference) { return false }
      sources.add(height, stop.position)
    } else {
      depth = -target_heights[stop.bin]
      if not sources.allows(depth, stop.position, @circumference) { return false }
      targets.add(depth, stop.position)
    }
  }

  true
}

// A move's drop is its source's height plus its target's depth, and each of those is its stop's
// *contribution*. This sums up the stops of one kind so far, as the largest contribution plus
// position, and minus position.
type Extremes { plus: i128 = i128.min_value(), minus: i128 = i128.min_value() }

fn Extremes.add(edit self, contribution: i128, position: Int) {
  @plus = max(@plus, contribution + position)
  @minus = max(@minus, contribution - position)
}

// Whether a later stop of the other kind is fair with all of these, both directly and around the
// back of a circle.
fn Extremes.allows(self, contribution: i128, position: Int, circumference: Circumference?) -> Bool {
  if @plus > position - contribution { return false }
  if circumference is some(length) { @minus <= length - (contribution + position) } else { true }
}

spec fn Extremes.covers(self, contribution: Int, position: Int) -> Bool {
  contribution + position <= @plus and contribution - position <= @minus
}
