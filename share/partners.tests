// `start` is in minutes.
fn booking(name: Str, start: Int, fans: Crowd, minutes: Minutes = 120) -> Booking {
  Booking {
    id: name,
    name,
    kickoff: Moment.epoch() + 1m * start,
    busy_minutes: minutes,
    expected_crowd: fans,
    count: none,
    capacity: 1_000,
  }
}

// The first match's total, capacity and partners.
fn first_basis(open: [Booking]) -> (Int, Int, Text) {
  basis = Schedule(open).basis(open[0])
  (basis.total.fans, basis.capacity, basis.partners.join(" "))
}

test "a spell excludes its end" {
  cup = booking("Cup", 120, 30)
  expect first_basis([booking("Derby", 0, 40), copy cup]) == (40, 1_000, "")
  expect first_basis([copy cup, booking("Derby", 0, 40)]) == (30, 1_000, "")
  expect first_basis([booking("Derby", 0, 40, minutes: 121), copy cup]) == (70, 1_000, "Cup")
  just_before = Booking { ..cup, kickoff: cup.kickoff - 1us }
  expect first_basis([just_before, booking("Derby", 0, 40)]) == (70, 1_000, "Derby")
}

test "partners that never meet aren't added up, and a partner's partner is left out" {
  (early, derby) = (Booking { ..booking("Early", 0, 25), capacity: 800 }, booking("Derby", 90, 30))
  cup = booking("Cup", 180, 32)
  expect first_basis([copy derby, copy cup, copy early]) == (62, 800, "Early Cup")
  expect first_basis([cup, derby, early]) == (62, 1_000, "Derby")
}

test "partners that kick off together are named oldest first, even if their names are alike" {
  twin = Booking { ..booking("Derby", 0, 1), id: "twin" }
  open = [booking("Derby", 0, 1), booking("Zoo", 0, 1), twin, booking("Ash", -1, 1)]
  expect first_basis(open) == (4, 1_000, "Ash Zoo Derby")
}

test "counted matches are partners however far apart, even with a count of nobody" {
  derby = Booking { ..booking("Derby", 0, 40), count: 35 }
  fans = each(0, 5, 6)
  cup = Booking { ..booking("Cup", 500_000, 90), count: fans, capacity: 800 }
  expect first_basis([derby, copy cup]) == (if fans == 6 { 41 } else { 40 }, 800, "Cup")
  expect first_basis([booking("Derby", 0, 4), cup]) == (4, 1_000, "")
}

test "a total over a billion counts as a billion" {
  extra = each(0, 1)
  open = [booking("Derby", 0, 600_000_000), booking("Cup", 0, 400_000_000 + extra)]
  total = Schedule(open).basis(open[0]).total
  expect total.crowd() == 1_000_000_000 and total.is_too_large() == (extra == 1)
}

type Few = Int where 1 <= it <= 6
data DrawnMatch { start: Few, minutes: Few, fans: Few, count: Few?, capacity: Few }

// Goes through the spell a minute at a time.
fn by_the_minute(all: [DrawnMatch]) -> (Int, Int, Text) {
  ours = all[0]
  var most = 0, capacity: Int = ours.capacity, met = Set<Int>()
  for minute in ours.start..ours.start + ours.minutes {
    var fans = 0
    for at, it in all {
      if minute < it.start or minute >= it.start + it.minutes { continue }
      fans += max(it.fans, it.count else 0)
      met.add(at)
    }

    most = max(most, fans)
  }

  if ours.count is not none { most = max(most, all.sum(it => it.count else 0)) }
  var names = List<Text>()
  for start in 1..=6 {
    for at, it in all {
      is_partner = met.has(at) or (ours.count is not none and it.count is not none)
      if at == 0 or it.start != start or not is_partner { continue }
      names.push("{at}")
      capacity = min(capacity, it.capacity)
    }
  }

  (most, capacity, names.join(" "))
}

test "a basis matches one that's worked out a minute at a time" (drawn: [DrawnMatch; 5]) {
  open = List.filled_by(5, at => {
    DrawnMatch { start, minutes, fans, count, capacity } = drawn[at]
    Booking { ..booking("{at}", start, fans, minutes: minutes), count, capacity }
  })

  expect first_basis(open) == by_the_minute(drawn)
}
