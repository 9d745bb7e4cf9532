// Matches that are planned together. Each can have hundreds of partners, so a screen that lists
// matches works those out from the list, and isn't sent them.
import ../../share/partners { Basis, Booking, Schedule }
import ../../src/matches { Match }

pub fn booking_of(game: Match) -> Booking {
  (copy game.fixture).booking(game.id, game.count?.crowd)
}

pub fn schedule_of(open: [Match]) -> Schedule { Schedule(open.map(booking_of)) }

pub view PlannedWith(basis: Basis) {
  (fans, capacity) = (basis.total.crowd().with_commas(), basis.capacity.with_commas())

  if not basis.partners.is_empty() {
    <p class="partners">
      "Planned with {basis.partners.join(", ")}: {fans} fans in all, with a capacity of {capacity}."
    </p>
  }
  if basis.total.is_too_large() {
    <p class="alert danger too-large">
      "The total is over a billion fans, and counts as a billion. The real load may be higher."
    </p>
  }
}
