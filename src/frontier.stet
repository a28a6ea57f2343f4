// A frontier lists the best ways to get to one point of the voyage. A way is left out if another
// gets there no later for no more fuel, since the earlier ship can always wait. So along a frontier
// the time rises and the fuel falls, and it has at most one way for each minute.

// `previous` is a position in the last port's frontier, and `pace` is one in this leg's paces.
pub data Way { time: Int, fuel: Int, previous: Size, pace: Size }

// Some way gets there no later than `time`, for no more than `fuel`.
pub spec fn covers(frontier: [Way], time: Int, fuel: Int) -> Bool {
  any way in frontier { way.time <= time and way.fuel <= fuel }
}

pub spec fn is_in_order(frontier: [Way]) -> Bool {
  every later in 0..frontier.size {
    every at in 0..later {
      frontier[at].time <= frontier[later].time and frontier[at].fuel >= frontier[later].fuel
    }
  }
}

// Adds a way that's no earlier than those already there, unless it saves nothing.
pub fn add(edit frontier: List<Way>, way: Way) {
  claim every kept in frontier { kept == way or (old frontier).has(kept) }
  claim covers(frontier, way.time, way.fuel)
  claim every earlier in old frontier { covers(frontier, earlier.time, earlier.fuel) }
  claim if is_in_order(old frontier)
      and (every earlier in old frontier { earlier.time <= way.time }) {
    is_in_order(frontier)
  }

  if frontier.last() is some(last) {
    if last.time <= way.time and last.fuel <= way.fuel { return }
    if way.time <= last.time and way.fuel <= last.fuel { _ = frontier.pop() }
  }

  frontier.push(way)
}

pub fn merge(left: [Way], right: [Way]) -> List<Way> {
  claim every way in result { left.has(way) or right.has(way) }
  claim every way in left { covers(result, way.time, way.fuel) }
  claim every way in right { covers(result, way.time, way.fuel) }
  claim if is_in_order(left) and is_in_order(right) { is_in_order(result) }

  var merged = List<Way>(), i = 0, j = 0
  while i < left.size or j < right.size {
    invariant every k in 0..i { covers(merged, left[k].time, left[k].fuel) }
    invariant every k in 0..j { covers(merged, right[k].time, right[k].fuel) }
    invariant if is_in_order(left) and is_in_order(right) {
      is_in_order(merged) and every way in merged {
        (i == left.size or way.time <= left[i].time)
          and (j == right.size or way.time <= right[j].time)
      }
    }

    if j == right.size or (i < left.size and left[i].time <= right[j].time) {
      add(edit merged, left[i])
      i += 1
    } else {
      add(edit merged, right[j])
      j += 1
    }
  }

  merged
}
