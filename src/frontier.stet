// A frontier lists the best ways to get to one point of the voyage, or to go on from it. A way is
// left out if another is as good for time and burns no more, since a ship that's early can always
// wait. So along a frontier the time gets worse and the fuel falls, and it has at most one way for
// each minute.

// What a frontier holds. The searches' own claims compare times and fuel directly, as `covers`
// does, so they would catch a slip in either of these.
pub trait Choice: Plain + Equal {
  is_as_timely_as(self, other: Self) -> Bool
  burns_no_more_than(self, other: Self) -> Bool
}

fn Choice.is_as_good_as(self, other: Self) -> Bool {
  @is_as_timely_as(other) and @burns_no_more_than(other)
}

// She can get to some point of the voyage at `time`, on this much fuel. `previous` is a position in
// the last port's frontier, and `pace` is one in this leg's paces.
pub data Way { time: Int, fuel: Int, previous: Size, pace: Size }

pub Way is Choice {
  fn is_as_timely_as(self, other: Way) -> Bool { @time <= other.time }
  fn burns_no_more_than(self, other: Way) -> Bool { @fuel <= other.fuel }
}

// Some way gets there no later than `time`, for no more than `fuel`.
pub spec fn covers(frontier: [Way], time: Int, fuel: Int) -> Bool {
  any way in frontier { way.time <= time and way.fuel <= fuel }
}

spec fn has_as_good<T: Choice>(frontier: [T], way: T) -> Bool {
  any kept in frontier { kept.is_as_good_as(way) }
}

pub spec fn is_in_order<T: Choice>(frontier: [T]) -> Bool {
  every later in 0..frontier.size {
    every at in 0..later {
      frontier[at].is_as_timely_as(frontier[later])
        and frontier[later].burns_no_more_than(frontier[at])
    }
  }
}

// Adds a way that's no better for time than those already there, unless it saves nothing.
pub fn add<T: Choice>(edit frontier: List<T>, way: T) {
  claim every kept in frontier { kept == way or (old frontier).has(kept) }
  claim has_as_good(frontier, way)
  claim every earlier in old frontier { has_as_good(frontier, earlier) }
  claim if is_in_order(old frontier)
      and (every earlier in old frontier { earlier.is_as_timely_as(way) }) {
    is_in_order(frontier)
  }

  if frontier.last() is some(last) {
    if last.is_as_good_as(way) { return }
    if way.is_as_good_as(last) { _ = frontier.pop() }
  }

  frontier.push(way)
}

pub fn merge<T: Choice>(left: [T], right: [T]) -> List<T> {
  claim every way in result { left.has(way) or right.has(way) }
  claim every way in left { has_as_good(result, way) }
  claim every way in right { has_as_good(result, way) }
  claim if is_in_order(left) and is_in_order(right) { is_in_order(result) }

  var merged = List<T>(), i = 0, j = 0
  while i < left.size or j < right.size {
    invariant every k in 0..i { has_as_good(merged, left[k]) }
    invariant every k in 0..j { has_as_good(merged, right[k]) }
    invariant if is_in_order(left) and is_in_order(right) {
      is_in_order(merged) and every way in merged {
        (i == left.size or way.is_as_timely_as(left[i]))
          and (j == right.size or way.is_as_timely_as(right[j]))
      }
    }

    if j == right.size or (i < left.size and left[i].is_as_timely_as(right[j])) {
      add(edit merged, left[i])
      i += 1
    } else {
      add(edit merged, right[j])
      j += 1
    }
  }

  merged
}
