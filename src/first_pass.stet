// Decides which readings count, in a hole that may pass the same vertical depth more than once.
// `depths` has the vertical depth of each reading, in their order along the hole.
import ./depth { Depth }

pub spec fn is_deepest_yet(depths: [Depth], at: Int) -> Bool {
  0 <= at < depths.size and every before in 0..at { depths[before] <= depths[at] }
}

pub spec fn is_shallowest_yet(depths: [Depth], at: Int) -> Bool {
  0 <= at < depths.size and every before in 0..at { depths[before] >= depths[at] }
}

// A reading counts unless it's strictly between two earlier ones.
pub spec fn counts(depths: [Depth], at: Int) -> Bool {
  is_deepest_yet(depths, at) or is_shallowest_yet(depths, at)
}

// Whether the hole is above its first reading's depth when it first leaves that.
pub fn starts_upward(depths: [Depth]) -> Bool {
  depths.first_where(depth => depth != depths[0]) is some(next) and next < depths[0]
}

// Readings at the same depth are in the order that the hole was going: a later one is above the
// others if it was rising, and below them if it was falling. A level start goes with what follows.
pub spec fn rank(depths: [Depth], at: Int) -> Int {
  is_rising =
    is_shallowest_yet(depths, at) and (starts_upward(depths) or not is_deepest_yet(depths, at))
  if is_rising { -1 - at } else { at }
}

// The positions of the readings that count, from the top down.
pub fn order(depths: [Depth]) -> List<Size> {
  claim every at in result { counts(depths, at) }
  claim every at in 0..depths.size {
    if counts(depths, at) { result.has(at) }
  }

  claim every i in 0..result.size {
    every j in i + 1..result.size {
      depths[result[i]] <= depths[result[j]] and rank(depths, result[i]) < rank(depths, result[j])
    }
  }

  is_upward = starts_upward(depths)
  var counted = Deque<Size>()
  for at, depth in depths {
    invariant every i in 0..counted.size { counted[i] < at and counts(depths, counted[i]) }
    invariant (at == 0) == (counted.size == 0)
    invariant every before in 0..at {
      depths[counted[0]] <= depths[before] <= depths[counted[counted.size - 1]]
    }

    invariant every before in 0..at {
      if counts(depths, before) {
        any i in 0..counted.size { counted[i] == before }
      }
    }

    invariant every i in 0..counted.size {
      every j in i + 1..counted.size {
        depths[counted[i]] <= depths[counted[j]]
          and rank(depths, counted[i]) < rank(depths, counted[j])
      }
    }

    is_shallowest = counted.is_empty() or depth <= depths[counted[0]]
    is_deepest = counted.is_empty() or depth >= depths[counted[counted.size - 1]]
    spec earlier = counted
    if is_shallowest and (is_upward or not is_deepest) {
      counted.push_front(at)
      prove every i in 0..earlier.size { counted[i + 1] == earlier[i] }
    } else if is_deepest {
      counted.push_back(at)
      prove counted[earlier.size] == at and rank(depths, at) == at
      prove every i in 0..earlier.size { counted[i] == earlier[i] }
    }
  }

  counted.into_list()
}
