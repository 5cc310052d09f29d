fn calendar_with(limit: Size, feasts: [Int]) -> Calendar {
  Calendar { feasts: Set.of(feasts), limits: [], usual_limit: limit }
}

fn run(start: DayNumber, days: Days = 1) -> Run { Run { start, days } }

fn starts(calendar: Calendar, begun: [Run], wanted: [Run]) -> List<Int> {
  place(calendar, begun, wanted).map(placed => placed.start)
}

test "a full day sends the later promises on, in their order" {
  expect starts(calendar_with(2, []), [], [run(10), run(10), run(10), run(11), run(11)])
    == [10, 10, 11, 11, 12]
}

test "a feast on any of its days moves the whole run past it" {
  expect starts(calendar_with(5, [each(10, 11, 12), 13]), [], [run(10, days: 3)]) == [14]
  expect starts(calendar_with(5, [9, 13]), [], [run(10, days: 3)]) == [10]
}

test "a short run takes a gap that an earlier, longer one couldn't use" {
  expect starts(calendar_with(1, [10, 13]), [], [run(10, days: 3), run(10)]) == [14, 11]
}

test "a run that has begun keeps its days" {
  expect starts(calendar_with(1, []), [run(8, days: 4)], [run(10)]) == [12]
}

test "a limit holds from its day until the next one" {
  limits: List<Limit> = [Limit { since: 10, names: 1 }, Limit { since: 12, names: 7 }]
  calendar = Calendar { feasts: Set.of([13]), limits, usual_limit: 3 }
  expect [9, 10, 11, 12, 13, 14].map(day => calendar.capacity(day)) == [3, 1, 1, 7, 0, 7]
}

type SmallDay = Int where 0 <= it <= 30
type FewDays = Int where 1 <= it <= 5

test "a promise that's accepted later never moves an earlier one" (
  wishes: List<(SmallDay, FewDays)>,
  feasts: List<SmallDay>,
) {
  calendar = calendar_with(2, feasts.map(day => Int(day)))
  wanted = wishes.map(((start, days)) => run(start, days: days))
  half = wanted.size / 2
  expect place(calendar, [], wanted)[..half] == place(calendar, [], wanted[..half])
}
