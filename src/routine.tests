import ./helpers { day, groceries }

fn every_so_often(count: Int, unit: Unit, first: Str) -> Routine {
  plan = RoutinePlan { ..groceries(), next: day(first), interval: Interval { count, unit } }
  new_routine(plan, day("2027-03-01"))
}

fn after(skips: Int, routine: Routine) -> Routine {
  var later = copy routine
  for _ in 0..skips { later = later.moved_on() else never }
  later
}

fn dates(routine: Routine, count: Size) -> List<Text> {
  List.filled_by(count, skips => "{after(skips, routine).plan.next}")
}

test "a month that's too short uses its last day, and later months go back to the original day" {
  expect dates(every_so_often(1, :months, "2027-12-31"), 5)
    == ["2027-12-31", "2028-01-31", "2028-02-29", "2028-03-31", "2028-04-30"]
  expect dates(every_so_often(12, :months, "2028-02-29"), 5)
    == ["2028-02-29", "2029-02-28", "2030-02-28", "2031-02-28", "2032-02-29"]
}

test "each date is a whole number of intervals from the first" (
  offset: u16,
  interval: Interval,
  skips: u8,
) {
  first = day("2027-03-01").plus_days(offset) else never
  expected = match interval.unit {
    :weeks => first.plus_days(7 * interval.count * skips)
    :months => first.plus_months(interval.count * skips)
  }

  expect after(skips, every_so_often(interval.count, interval.unit, "{first}")).plan.next
    == expected
}

test "the calendar's last date has none after it" {
  expect every_so_often(1, each(Unit.weeks, :months), "9999-12-31").moved_on() is none
}

test "a date is due from midnight UTC, its lead's number of days before it" {
  expect every_so_often(1, :weeks, "2027-03-12").due_at() == time.parse("2027-03-09T00:00:00Z")
}

test "changing the next date or the interval restarts the counting, and other edits don't" {
  april = after(1, every_so_often(1, :months, "2027-03-31"))
  cases: List<(RoutinePlan, Text)> = [
    (RoutinePlan { ..april.plan, title: "Bills", notes: "By phone", lead: 0 }, "2027-05-31"),
    (RoutinePlan { ..april.plan, next: day("2027-04-29") }, "2027-05-29"),
    (RoutinePlan { ..april.plan, interval: Interval { count: 3, unit: :months } }, "2027-07-30"),
    (RoutinePlan { ..april.plan, interval: Interval { count: 1, unit: :weeks } }, "2027-05-07"),
  ]

  for (plan, following) in cases {
    expect dates(april.revised(plan, day("2027-04-10")), 2)[1] == following
  }
}

test "a changed next date is today or later, and after the last that was put on the list" {
  routine = Routine { ..every_so_often(1, :weeks, "2027-03-26"), last_listed: day("2027-03-19") }
  cases: List<(Text, Text, Bool)> = [
    ("2027-03-16", "2027-03-19", false),
    ("2027-03-16", "2027-03-20", true),
    ("2027-03-22", "2027-03-21", false),
    ("2027-03-22", "2027-03-22", true),
    ("2027-03-28", "2027-03-26", true),  // It has passed, but it isn't being changed.
  ]

  (today, next, is_allowed) = cases[each(0..cases.size)]
  plan = RoutinePlan { ..routine.plan, title: "Food shop", next: day(next) }
  if is_allowed {
    expect routine.revised(plan, day(today)).plan == plan
  } else {
    expect routine.revised(plan, day(today)) fails _
  }
}
