part of partners

// Everyone who is busy at a moment was already busy at the last kick-off before it.
proof fn crowds_peak_at_a_kickoff(open: [Booking], booking: Booking, moment: Moment) {
  require open.has(booking) and is_in_spell(booking, moment)
  claim any other in open {
    is_in_spell(booking, other.kickoff) and fans_at(open, moment) <= fans_at(open, other.kickoff)
  }

  started = open.filter(it => it.kickoff <= moment)
  prove started.has(booking)
  latest = started.max_by(it => it.kickoff.micros()) else never
  prove open.has(latest) and is_in_spell(booking, latest.kickoff)
  prove every it in open {
    if is_in_spell(it, moment) { started.has(it) and is_in_spell(it, latest.kickoff) }
  }

  prove fans_at(open, moment) <= fans_at(open, latest.kickoff)
}
