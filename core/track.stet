// Bins that lie along a line, where a move costs the distance between their positions.

// The position of each source, and of each target.
pub data Track { from: List<Int>, to: List<Int> }

// A source or a target, by its index.
pub data Stop { position: Int, is_source: Bool, bin: Size }

pub inline fn Track.distance(self, a: Int, b: Int) -> u64 {
  claim result == @exact_distance(a, b)

  u64((i128(a) - b).abs())
}

pub spec fn Track.exact_distance(self, a: Int, b: Int) -> Int { max(a - b, b - a) }

// All of the sources and targets, in order of position.
pub fn Track.stops(self) -> List<Stop> {
  claim every later in 0..result.size {
    every earlier in 0..later { result[earlier].position <= result[later].position }
  }

  claim every stop in result {
    stop.bin < if stop.is_source { @from.size } else { @to.size }
  }

  claim every bin, position in @from { result.has(Stop { position, is_source: true, bin }) }
  claim every bin, position in @to { result.has(Stop { position, is_source: false, bin }) }

  var stops = stops_at(@from, true) + stops_at(@to, false)
  stops.sort_by_int(stop => stop.position)
  stops
}

fn stops_at(positions: [Int], is_source: Bool) -> List<Stop> {
  List.filled_by(positions.size, bin => Stop { position: positions[bin], is_source, bin })
}

// Checks that no source is higher above a target than the distance between them. It takes one pass
// over the stops, in place of a test for each pair.
pub fn Track.check_drops(self, source_heights: [i128], target_heights: [i128]) -> Bool {
  require source_heights.size == @from.size, target_heights.size == @to.size
  claim if result {
    every from in 0..@from.size {
      every to in 0..@to.size {
        source_heights[from] - target_heights[to] <= @exact_distance(@from[from], @to[to])
      }
    }
  }

  stops = @stops()

  // The earlier sources set a floor on a target's height plus its position, and the earlier targets
  // set a ceiling on a source's height minus its position.
  var floor = i128.min_value(), ceiling = i128.max_value()
  for at, stop in stops {
    invariant every done in stops[..at] {
      if done.is_source {
        source_heights[done.bin] + done.position <= floor
      } else {
        target_heights[done.bin] - done.position >= ceiling
      }
    }

    invariant every source in stops[..at] {
      every target in stops[..at] {
        if source.is_source and not target.is_source {
          source_heights[source.bin] - target_heights[target.bin]
            <= @exact_distance(source.position, target.position)
        }
      }
    }

    if stop.is_source {
      height = source_heights[stop.bin]
      if height - stop.position > ceiling { return false }
      floor = max(floor, height + stop.position)
    } else {
      height = target_heights[stop.bin]
      if height + stop.position < floor { return false }
      ceiling = min(ceiling, height - stop.position)
    }
  }

  true
}
