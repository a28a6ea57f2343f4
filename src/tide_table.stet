// A port's tides in order, so that each of many bookings can find its tide quickly.
import ./voyage { Time, Window, is_in, is_inside }

// A tide that's inside another is left out, so they close in the order that they open.
pub type TideTable { tides: List<Window> }
  claim are_in_order(@tides)

spec fn are_in_order(tides: [Window]) -> Bool {
  every later in 0..tides.size {
    every at in 0..later {
      tides[at].opens <= tides[later].opens and tides[at].closes <= tides[later].closes
    }
  }
}

pub spec fn TideTable.holds(self, time: Int) -> Bool { is_in(@tides, time) }

pub spec fn TideTable.is_of(self, listed: [Window]) -> Bool {
  (every tide in @tides { listed.has(tide) }) and every tide in listed { is_inside(tide, @tides) }
}

pub fn TideTable.new(listed: [Window]) -> TideTable {
  claim every time: Int { result.holds(time) == is_in(listed, time) }
  claim result.is_of(listed)

  by_opening = listed.sorted_by(tide => tide.opens)
  var tides = List<Window>()
  for at, tide in by_opening {
    invariant every kept in tides { listed.has(kept) }
    invariant every kept in tides {
      every later in at..by_opening.size { kept.opens <= by_opening[later].opens }
    }

    invariant every done in 0..at { is_inside(by_opening[done], tides) }

    if tides.last() is some(last) and tide.closes <= last.closes { continue }
    tides.push(tide)
  }

  TideTable { tides }
}

// Of the tides that haven't closed by `time`, the first to open.
pub fn TideTable.next_tide(self, time: Int) -> Window? {
  claim if result is some(next) { @tides.has(next) and time <= next.closes }
  claim every tide in @tides {
    if time <= tide.closes { result is some(next) and next.opens <= tide.opens }
  }

  @tides.get(@tides.partition_point(tide => tide.closes < time))
}

// The first minute from `time` on that's on a tide.
pub fn TideTable.first_from(self, time: Int) -> Time? {
  claim if result is some(first) { time <= first and @holds(first) }
  claim every later: Int {
    if time <= later and @holds(later) { result is some(first) and first <= later }
  }

  next = try @next_tide(time)
  Time(max(next.opens, time))
}

// Of the tides that have opened by `time`, the last to close.
pub fn TideTable.last_tide(self, time: Int) -> Window? {
  claim if result is some(last) { @tides.has(last) and last.opens <= time }
  claim every tide in @tides {
    if tide.opens <= time { result is some(last) and tide.closes <= last.closes }
  }

  @tides.get(@tides.partition_point(tide => tide.opens <= time) - 1)
}

// The last minute up to `time` that's on a tide.
pub fn TideTable.last_until(self, time: Int) -> Time? {
  claim if result is some(last) { last <= time and @holds(last) }
  claim every earlier: Int {
    if earlier <= time and @holds(earlier) { result is some(last) and earlier <= last }
  }

  last = try @last_tide(time)
  Time(min(last.closes, time))
}
