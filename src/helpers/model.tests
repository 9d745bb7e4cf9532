// NOTES.md as a plain model, which works out all its answers without the server's code.
// server_model.tests compares the two.
import ../../share/forms { Fixture }
import ./team { fixture }

// An engineer, an admin, the product lead and a viewer.
pub type Person = eve | al | pat | vic

// The features in team.tests, oldest first.
pub table Item | title: Str  | need: Str {
  feed         | "Feed"      | ""
  scores       | "Scores"    | "Feed"
  chat         | "Chat"      | ""
  reactions    | "Reactions" | "Chat"
  polls        | "Polls"     | ""
}

pub type Game = derby | cup | final

pub table Turnout | fans: Int {
  low             | 40_000
  usual           | 60_000
  high            | 80_000
}

// When a match is busy, from the `first` hour, and the capacity that it has then.
pub table Slot | first: Int | hours: Int | capacity: Int {
  early        | 13         | 2          | 1_000
  usual        | 15         | 2          | 1_000
  long         | 14         | 4          | 1_200
  late         | 17         | 1          | 800
  short        | 15         | 1          | 900
}

// A plan's crowd, capacity and partners' names.
pub type PlainBasis = (Int, Int, List<Text>)

pub type MatchAction =
  | go_on_duty
  | step_down
  | count(Turnout)
  | forecast(Turnout)
  | move(Slot)
  | tick_again(Item)  // Switches it off, even if it already is.
  | flip(Item)        // Switches it off if it's on, and on if it's off.
  | whistle           // Calls full time, or reopens the match.
  | delete
  | whistle_for_all(unnamed: Game?)  // At this match's kick-off, and naming all the rest.

pub type Action =
  | rank(Item, next: Item?)
  | flip_essential(Item)
  | remove(Item)
  | at(Game, MatchAction)

pub data PlainMatch {
  on_duty: Person? = :eve,
  expected: Int = 60_000,
  slot: Slot = :usual,
  count: Int? = none,
  off: List<Item> = [],
  kept: List<(Text, Bool)>? = none,  // the lineup at full time
  kept_basis: PlainBasis = (0, 0, []),
}

pub data Model {
  items: List<Item> = Item.all,
  ranked: List<Item> = [:polls, :feed, :chat, :reactions],
  essential: List<Item> = [:scores],
  games: Map<Game, PlainMatch> = Map.of(Game.all, game => (game, PlainMatch {})),
}

// Each feature's name and whether it's essential, starting with the first to go.
pub fn Model.lineup(self) -> List<(Text, Bool)> {
  in_order = @ranked + @items.filter(item => not @ranked.has(item))
  in_order.map(item => (Text(item.title), @essential.has(item)))
}

fn PlainMatch.is_busy(self, hour: Int) -> Bool { @slot.first <= hour < @slot.first + @slot.hours }

fn PlainMatch.meets(self, other: PlainMatch) -> Bool {
  List.filled_by(24, hour => hour).any(hour => @is_busy(hour) and other.is_busy(hour))
}

// By kick-off, and then oldest first.
fn Model.open(self) -> List<(Game, PlainMatch)> {
  open = @games.map((game, plain) => (game, copy plain)).filter(it => it.1.kept is none)
  open.sorted_by(((game, plain)) => (plain.slot.first, Int(game)))
}

pub fn Model.counted(self) -> Int { @open().sum(it => it.1.count else 0) }

pub fn Model.basis(self, game: Game) -> PlainBasis {
  ours = @games[game]
  if ours.kept is not none { return ours.kept_basis }
  var crowd = if ours.count is none { 0 } else { @counted() }
  for hour in 0..24 {
    busy = @open().filter(it => ours.is_busy(hour) and it.1.is_busy(hour))
    crowd = max(crowd, busy.sum(it => max(it.1.expected, it.1.count else 0)))
  }

  var capacity = ours.slot.capacity, names = List<Text>()
  for (other, theirs) in @open() {
    are_counted = ours.count is not none and theirs.count is not none
    if other == game or not (ours.meets(theirs) or are_counted) { continue }
    capacity = min(capacity, theirs.slot.capacity)
    names.push(other.name)
  }

  (crowd, capacity, names)
}

// The names of an open match's partners that have no count.
pub fn Model.uncounted(self, game: Game) -> List<Text> {
  @basis(game).2.filter(name => @games[Game.from_name(name) else never].count is none)
}

// The name, crowd and capacity of each plan that a finished match's own ticks may have to wait for.
pub fn Model.neighbours(self, game: Game) -> List<(Text, Int, Int)> {
  ours = @games[game]
  if ours.kept is none or ours.off.is_empty() { return [] }
  near = @open().filter(it => it.1.count is not none or it.1.meets(ours))
  near.map(((other, _)) => (Text(other.name), @basis(other).0, @basis(other).1))
}

// The open matches at this one's kick-off, oldest first. A deleted one's is the usual.
fn Model.open_with(self, game: Game) -> List<Game> {
  slot = @games.get(game)?.slot else Slot.usual
  @open().filter(it => it.1.slot.first == slot.first).map(it => it.0)
}

// The matches that "Full time for all" names, if this person is offered it on this one's screen.
pub fn Model.question(self, person: Person, game: Game) -> List<Game> {
  theirs = @open_with(game).filter(it => @games[it].on_duty == person)
  if theirs.has(game) and theirs != [game] { theirs } else { [] }
}

// The match that ticked this feature off, if it's off.
pub fn Model.owner(self, item: Item) -> Game? {
  Game.all.filter(game => @games.get(game) is some(plain) and plain.off.has(item)).first()
}

pub fn Model.allows(self, person: Person, action: Action) -> Bool {
  match action {
    :rank(item, next) => {
      has_place = if next is some(other) { other != item and @ranked.has(other) } else { true }
      person is :pat and @items.has(item) and has_place
    }
    :flip_essential(item) => person is :pat and @items.has(item)
    :remove(item) => {
      may_remove = person is :pat or (person is :eve | :al and not @ranked.has(item))
      is_in_use = @items.any(it => it.need == item.title) or @owner(item) is not none
      may_remove and @items.has(item) and not @essential.has(item) and not is_in_use
    }
    :at(game, :whistle_for_all(unnamed)) => {
      left = @open_with(game).filter(it => it != unnamed)
      person is :eve | :al and (left.is_empty() or left.any(it => @games[it].on_duty == person))
    }
    :at(game, deed) => {
      plain = @games.get(game) else return false
      person is :eve | :al and @allows_engineer(plain, person, deed)
    }
  }
}

fn Model.allows_engineer(self, plain: PlainMatch, person: Person, deed: MatchAction) -> Bool {
  (is_open, is_on_duty) = (plain.kept is none, plain.on_duty == person)
  match deed {
    :go_on_duty => true
    :step_down | :whistle => is_on_duty
    :count(_) => is_on_duty and is_open
    :forecast(_) | :move(_) => is_open
    :flip(item) if @owner(item) is not none =>
      (is_on_duty and plain.off.has(item)) or @open().any(it => it.1.on_duty == person)
    :tick_again(item) if @owner(item) is not none => is_on_duty
    :flip(item) | :tick_again(item) => {
      has_to_stay = @essential.any(it => it == item or it.need == item.title)
      is_on_duty and is_open and @items.has(item) and not has_to_stay
    }
    :delete => is_open and plain.off.is_empty() and (is_on_duty or plain.on_duty is none)
    :whistle_for_all(_) => never
  }
}

pub fn Model.apply(edit self, person: Person, action: Action) {
  match action {
    :rank(item, next) => {
      @ranked.retain(it => it != item)
      @ranked.insert(@ranked.find_where(it => it == next) else @ranked.size, item)
    }
    :flip_essential(item) => flip(edit @essential, item)
    :remove(item) => {
      @items.retain(it => it != item)
      @ranked.retain(it => it != item)
    }
    :at(game, :whistle_for_all(unnamed)) => {
      before = copy self
      for other in before.open_with(game) {
        if other == unnamed or before.games[other].on_duty != person { continue }
        var alone = copy before
        alone.apply(person, :at(other, :whistle))
        @games[other] = alone.games[other]
      }
    }
    :at(game, deed) => {
      (lineup, basis) = (@lineup(), @basis(game))
      match deed {
        :go_on_duty => @games[game].on_duty = person
        :step_down => @games[game].on_duty = none
        :count(turnout) => @games[game].count = turnout.fans
        :forecast(turnout) => @games[game].expected = turnout.fans
        :move(slot) => @games[game].slot = slot
        :flip(item) => flip(edit @games[@owner(item) else game].off, item)
        :tick_again(item) => if @owner(item) is none { @games[game].off.push(item) }
        :whistle if @games[game].kept is not none => @games[game].kept = none
        :whistle => {
          @games[game].kept = lineup
          @games[game].kept_basis = basis
        }
        :delete => @games.retain((other, _) => other != game)
        :whistle_for_all(_) => never
      }
    }
  }
}

fn flip(edit items: List<Item>, item: Item) {
  if items.has(item) { items.retain(it => it != item) } else { items.push(item) }
}

// What an engineer would type to enter this match.
pub fn as_typed(game: Game, plain: PlainMatch) -> Fixture {
  typed = fixture(game.name, plain.expected, "2027-03-06T{plain.slot.first}:00:00Z")
  Fixture { ..typed, busy_minutes: 60 * plain.slot.hours, capacity: plain.slot.capacity }
}
