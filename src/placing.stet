// Finds the days on which each remembrance is read. This knows nothing of names, users or the
// store, and counts days by their numbers.
import time { DayNumber }
import ../share/anniversary { Days }

// Consecutive days. A remembrance is one of these, so there's no way to split it.
pub data Run { start: DayNumber, days: Days }

// From the day `since`, this many names are read in a day.
pub data Limit { since: Int, names: Size }

// The limits are in the order of their days, and `usual_limit` holds before the first.
pub data Calendar { feasts: Set<Int>, limits: List<Limit>, usual_limit: Size }

pub spec fn Calendar.is_in_order(self) -> Bool {
  every j in 0..@limits.size {
    every i in 0..j { @limits[i].since < @limits[j].since }
  }
}

// How many names may be read on a day.
pub fn Calendar.capacity(self, day: Int) -> Size {
  claim if @feasts.has(day) { result == 0 }

  // Any other day has the limit that started most recently, or the usual one if none has started.
  claim if not @feasts.has(day) and @is_in_order() {
    every limit in @limits {
      if limit.since <= day and every other in @limits { not (limit.since < other.since <= day) } {
        result == limit.names
      }
    }
  }

  claim if not @feasts.has(day) and every limit in @limits { limit.since > day } {
    result == @usual_limit
  }

  if @feasts.has(day) { return 0 }
  @limits.last_where(limit => limit.since <= day)?.names else @usual_limit
}

// How many names each day has been given so far.
pub type Tally { by_day: Map<Int, Int> = Map() }

pub fn Tally.new(runs: [Run]) -> Tally {
  claim every day: Int { result.on(day) == names_on(runs, day) }

  var tally = Tally {}
  for run in runs { tally.add(run) }
  tally
}

pub fn Tally.on(self, day: Int) -> Int { @by_day.get(day) else 0 }

pub fn Tally.add(edit self, run: Run) {
  claim every day: Int {
    @on(day) == (old self).on(day) + (if covers(run, day) { 1 } else { 0 })
  }

  for day in run.start..run.start + run.days {
    invariant every other: Int {
      @on(other) == (old self).on(other) + (if run.start <= other < day { 1 } else { 0 })
    }

    @by_day[day] = @on(day) + 1
  }
}

// Returns `wanted` if each of its days has room, and otherwise the next run of as many days that
// do.
pub fn first_with_room(calendar: Calendar, tally: Tally, wanted: Run) -> Run {
  claim result.days == wanted.days and result.start >= wanted.start
  claim every day in result.start..result.start + result.days {
    tally.on(day) < calendar.capacity(day)
  }

  claim every start in wanted.start..result.start {
    any day in start..start + wanted.days { tally.on(day) >= calendar.capacity(day) }
  }

  var start = wanted.start, day = wanted.start
  while day < start + wanted.days {
    if tally.on(day) >= calendar.capacity(day) { start = day + 1 }
    day += 1
  }

  Run { start, days: wanted.days }
}

// Places the runs that are `wanted`, in their order, around those that have `begun`.
pub fn place(calendar: Calendar, begun: [Run], wanted: [Run]) -> List<Run> {
  // Each is placed once, whole, and not before its date.
  claim result.size == wanted.size
  claim every i in 0..wanted.size {
    result[i].days == wanted[i].days and result[i].start >= wanted[i].start
  }

  // Each has the first days with room, where only those that come before it can take its room.
  claim every i in 0..wanted.size {
    has_room(calendar, begun, result[..i], result[i].start, wanted[i].days)
  }

  claim every i in 0..wanted.size {
    every start in wanted[i].start..result[i].start {
      not has_room(calendar, begun, result[..i], start, wanted[i].days)
    }
  }

  // The harms: a name is read on a feast, or the monks are given more than they can read.
  claim every run in result {
    every day in run.start..run.start + run.days { not calendar.feasts.has(day) }
  }

  claim every day: Int {
    names_on(result, day) == 0
      or names_on(begun, day) + names_on(result, day) <= calendar.capacity(day)
  }

  var tally = Tally(begun), placed = List<Run>()
  for wish in wanted {
    invariant every day: Int {
      tally.on(day) == names_on(begun, day) + names_on(placed, day)
    }

    run = first_with_room(calendar, tally, wish)
    tally.add(run)
    placed.push(run)
  }

  placed
}

spec fn covers(run: Run, day: Int) -> Bool { run.start <= day < run.start + run.days }

pub spec fn names_on(runs: [Run], day: Int) -> Int { runs.count(run => covers(run, day)) }

pub spec fn has_room(
  calendar: Calendar,
  begun: [Run],
  earlier: [Run],
  start: DayNumber,
  days: Days,
) -> Bool {
  every day in start..start + days {
    names_on(begun, day) + names_on(earlier, day) < calendar.capacity(day)
  }
}
