// Open matches share the servers, so each is planned for the crowds of those that are busy with it.
import ./plans { Planner, fits, rate_left }
import ./units { Capacity, Crowd, Minutes, max_crowd }

part proofs/partners

// What a match asks of the servers. `count` is its latest.
pub data Booking {
  key id: Text,
  name: Text,
  kickoff: Moment,
  busy_minutes: Minutes,
  expected_crowd: Crowd,
  count: Crowd?,
  capacity: Capacity,
}

pub fn Booking.own_crowd(self) -> Crowd {
  claim result >= @expected_crowd and result >= (@count else 0)
  claim result == @expected_crowd or result == @count

  max(@expected_crowd, @count else 0)
}

fn Booking.is_busy_at(self, moment: Moment) -> Bool {
  claim result == is_in_spell(self, moment)

  @kickoff <= moment and moment - @kickoff < 1m * @busy_minutes
}

pub fn Booking.overlaps(self, other: Booking) -> Bool {
  claim result == any moment: Moment { is_in_spell(self, moment) and is_in_spell(other, moment) }

  @is_busy_at(other.kickoff) or other.is_busy_at(@kickoff)
}

// Two that have been counted are partners whatever their spells, since matches overrun.
fn Booking.is_partner_of(self, other: Booking) -> Bool {
  (@overlaps(other) or (@count is not none and other.count is not none)) and @id != other.id
}

// ## What the claims mean by a spell, a partner and a total, with their own numbers spelt out

pub spec fn is_in_spell(booking: Booking, moment: Moment) -> Bool {
  0 <= moment.micros() - booking.kickoff.micros() < booking.busy_minutes * 60_000_000
}

spec fn are_partners(one: Booking, other: Booking) -> Bool {
  one.id != other.id
    and ((one.count is not none and other.count is not none)
      or any moment: Moment { is_in_spell(one, moment) and is_in_spell(other, moment) })
}

spec fn fans_at(open: [Booking], moment: Moment) -> Int {
  open.sum(it => if is_in_spell(it, moment) { it.own_crowd() } else { 0 })
}

spec fn fans_counted(open: [Booking]) -> Int { open.sum(it => it.count else 0) }

// ## What a plan is for

// Several matches' crowds, added up.
pub data Total { fans: Size }

pub fn Total.crowd(self) -> Crowd {
  claim result == if @is_too_large() { 1_000_000_000 } else { @fans }

  min(@fans, max_crowd)
}

pub fn Total.is_too_large(self) -> Bool {
  claim result == (@fans > 1_000_000_000)

  @fans > max_crowd
}

// `partners` has their names.
pub data Basis { total: Total, capacity: Capacity, partners: List<Text> }

pub fn Basis.plan(self, planner: Planner) -> plans.Plan { planner.plan(@total.crowd(), @capacity) }

pub fn Booking.alone(self) -> Basis {
  Basis { total: Total { fans: @own_crowd() }, capacity: @capacity, partners: [] }
}

// The open matches, by kick-off and then oldest first. The crowd only grows at a kick-off, so the
// one at each is worked out once, and then a match's basis takes a single pass.
pub type Schedule {
  pub readonly open: List<Booking>,
  pub readonly counted: Total,
  at_kickoff: List<Int>,
}
  claim @counted.fans == fans_counted(@open)
  claim @at_kickoff.size == @open.size
  claim every at in 0..@open.size { @at_kickoff[at] == fans_at(@open, @open[at].kickoff) }

// Matches that kick off together have to come oldest first.
pub fn Schedule.new(bookings: [Booking]) -> Schedule {
  claim is_permutation(result.open, bookings)
  claim every at in 1..result.open.size { result.open[at - 1].kickoff <= result.open[at].kickoff }

  open = bookings.sorted_by(it => it.kickoff)
  counted = Total { fans: open.sum(it => it.count else 0) }
  at_kickoff = open.map(next => {
    open.sum(it => if it.is_busy_at(next.kickoff) { it.own_crowd() } else { 0 })
  })

  Schedule { open, counted, at_kickoff }
}

fn Schedule.busiest(self, booking: Booking) -> Int {
  require @open.has(booking)
  claim every moment: Moment {
    if is_in_spell(booking, moment) { result >= fans_at(@open, moment) }
  }

  claim any moment: Moment {
    is_in_spell(booking, moment) and result == fans_at(@open, moment)
  }

  var most = 0
  for at, other in @open {
    invariant every it in @open[..at] {
      if is_in_spell(booking, it.kickoff) { most >= fans_at(@open, it.kickoff) }
    }

    invariant most == 0 or any moment: Moment {
      is_in_spell(booking, moment) and most == fans_at(@open, moment)
    }

    if booking.is_busy_at(other.kickoff) { most = max(most, @at_kickoff[at]) }
  }

  prove every moment: Moment {
    if is_in_spell(booking, moment) { most >= fans_at(@open, moment) }
  } by {
    if is_in_spell(booking, moment) { crowds_peak_at_a_kickoff(@open, booking, moment) }
  }

  prove is_in_spell(booking, booking.kickoff) and fans_at(@open, booking.kickoff) >= 0
  most
}

pub fn Schedule.basis(self, booking: Booking) -> Basis {
  require @open.has(booking)

  spec others = @open.filter(it => are_partners(booking, it))
  claim result.partners == others.map(it => it.name)

  // The capacity is the lowest of theirs and its own.
  claim result.capacity <= booking.capacity
    and every it in others { result.capacity <= it.capacity }
  claim result.capacity == booking.capacity or any it in others { result.capacity == it.capacity }

  // The total covers each moment of the spell, and any count, and is no more than it has to be.
  claim every moment: Moment {
    if is_in_spell(booking, moment) { result.total.fans >= fans_at(@open, moment) }
  }

  claim if booking.count is not none { result.total.fans >= fans_counted(@open) }
  claim (booking.count is not none and result.total.fans == fans_counted(@open))
    or any moment: Moment {
      is_in_spell(booking, moment) and result.total.fans == fans_at(@open, moment)
    }

  var capacity = booking.capacity, partners = List<Text>()
  for other in @open {
    if not booking.is_partner_of(other) { continue }
    capacity = min(capacity, other.capacity)
    partners.push(other.name)
  }

  fans = max(@busiest(booking), if booking.count is none { 0 } else { @counted.fans })
  Basis { total: Total { fans }, capacity, partners }
}

// Returns the names of the partners that the counted total leaves out, in the schedule's order.
pub fn Schedule.uncounted(self, booking: Booking) -> List<Text> {
  claim result
    == @open.filter(it => are_partners(booking, it) and it.count is none).map(it => it.name)

  // The harm that must never happen is that a crowd which is busy with this one goes unmentioned.
  claim every moment: Moment {
    every other in @open {
      if other.id != booking.id and is_in_spell(booking, moment) and is_in_spell(other, moment) {
        other.count is not none or result.has(other.name)
      }
    }
  }

  @open.filter(it => booking.is_partner_of(it) and it.count is none).map(it => it.name)
}

// An open match whose cuts a finished one has to leave alone, and what it's planned for.
pub data Neighbour { name: Text, crowd: Crowd, capacity: Capacity }

// Returns the open matches that are counted or overlap this one, in the schedule's order.
pub fn Schedule.neighbours(self, finished: Booking) -> List<Neighbour> {
  spec near = @open.filter(it => it.count is not none or it.overlaps(finished))
  claim result.size == near.size
  claim every at in 0..near.size {
    if @basis(near[at]) returns basis {
      result[at]
        == Neighbour { name: near[at].name, crowd: basis.total.crowd(), capacity: basis.capacity }
    }
  }

  @open.filter(it => it.count is not none or it.overlaps(finished)).map(it => {
    basis = @basis(it)
    Neighbour { name: it.name, crowd: basis.total.crowd(), capacity: basis.capacity }
  })
}

// The harm that must never happen. Make a match's cuts, and pick any moment of its spell and any
// match that's busy then. Everyone's load fits that match's capacity, or a shortfall was reported.
pub proof fn cuts_are_enough(
  planner: Planner,
  schedule: Schedule,
  booking: Booking,
  moment: Moment,
  other: Booking,
) {
  require schedule.open.all_distinct(it => it.id)
  require schedule.open.has(booking) and is_in_spell(booking, moment)
  require schedule.open.has(other) and is_in_spell(other, moment)
  require schedule.basis(booking) returns _ and schedule.basis(booking).plan(planner) returns _

  spec plan = schedule.basis(booking).plan(planner)
  spec fans = fans_at(schedule.open, moment)
  claim if plan.shortfall == 0 and fans <= 1_000_000_000 {
    fits(rate_left(planner.features, planner.order[..plan.cut_count]), fans, other.capacity)
  }
}

// With no partners, a plan is for the match's own crowd and capacity.
pub proof fn alone_without_partners(schedule: Schedule, booking: Booking) {
  require schedule.open.all_distinct(it => it.id) and schedule.open.has(booking)
  claim if schedule.basis(booking) returns basis {
    if basis.partners.is_empty() { basis == booking.alone() }
  }
}
