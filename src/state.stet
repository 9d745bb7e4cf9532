// What the server saves, and the rules that it follows. Rows are held in memory, and each change is
// synced to a log on disk before the reply is sent.
import server/members
import server/saved_state
import server/store
import ./catalog { Catalog }
import ./records { Finish, Ranking, SavedBasis, SavedEntry, SavedFeature, SavedMatch, SavedTick }
import ../share/dependencies { is_protected }
import ../share/names { UserName, name_key }
import ../share/partners { Basis, Booking, Schedule }
import ../share/roles { Role }
import ./rules

pub data NameIndexes { name: store.Index<Text> }

// As with features, a rule keeps new names apart, since two that were saved earlier may be alike.
pub NameIndexes is store.Indexes<Text, UserName> {
  fn add_keys(edit self, _id: Text, name: UserName) { @name.add(name_key(name)) }
}

pub data FeatureIndexes { name: store.Index<Text>, need: store.Index<Text> }

pub FeatureIndexes is store.Indexes<Text, SavedFeature> {
  fn add_keys(edit self, _id: Text, feature: SavedFeature) {
    // A rule keeps new names apart. A unique index would stop the server from starting if two that
    // were saved earlier shared a key.
    @name.add(name_key(feature.name))
    for id in feature.needs { @need.add(id) }
  }
}

pub data EntryIndexes { match_id: store.Index<Text> }

pub EntryIndexes is store.Indexes<Text, SavedEntry> {
  fn add_keys(edit self, _id: Text, entry: SavedEntry) {
    if entry.match_id is some(id) { @match_id.add(id) }
  }
}

// Everyone on the team may see all of these rows, so none is private.
pub type State {
  // By user id. Show these to others, and not email addresses.
  pub names: store.Table<Text, UserName, store.InMemory, NameIndexes> = store.Table(),
  pub features: store.Table<Text, SavedFeature, store.InMemory, FeatureIndexes> = store.Table(),
  pub ranking: Ranking = Ranking {},
  pub matches: store.Table<Text, SavedMatch> = store.Table(),
  pub ticks: store.Table<(Text, Text), SavedTick> = store.Table(),  // by match and then feature
  pub finishes: store.Table<Text, Finish> = store.Table(),          // by match
  pub history: store.Table<Text, SavedEntry, store.InMemory, EntryIndexes> = store.Table(),
}

pub State is store.Tables

pub fn State.catalog(self) -> Catalog {
  claim result.ranking == @ranking
  claim every id: Text { result.features.get(id) == @features.row(id) }

  // The oldest has to come first, and a walk's `to_map` promises no order.
  Catalog { features: Map.of(@features.all().to_list(), row => row), ranking: @ranking }
}

pub fn State.schedule(self) -> Schedule { Schedule(@open_bookings()) }

fn State.open_bookings(self) -> List<Booking> {
  open = @matches.all().to_list().filter(((id, _)) => not @finishes.has(id))
  open.map(((id, saved)) => saved.booking(id))
}

// The schedule has each match that hasn't finished, once, and no others.
pub proof fn schedule_has_the_open_matches(db: State) {
  require db.schedule() returns _

  spec open = db.schedule().open
  claim open.all_distinct(it => it.id)
  claim every id: Text {
    if db.matches.row(id) is some(saved) and db.finishes.row(id) is none {
      open.has(saved.booking(id))
    }
  }

  claim every it in open {
    db.finishes.row(it.id) is none and db.matches.row(it.id)?.booking(it.id) == it
  }

  bookings = db.open_bookings()
  prove is_permutation(open, bookings)
  prove db.matches.entries().all_distinct(row => row.0)
  prove bookings.all_distinct(it => it.id)
  prove every id: Text {
    if db.matches.row(id) is some(saved) and db.finishes.row(id) is none {
      db.matches.entries().has((id, saved)) and bookings.has(saved.booking(id))
    }
  }
}

// The open matches with exactly this kick-off, by id, which puts the oldest first.
pub fn State.open_at(self, kickoff: Moment) -> List<(Text, SavedMatch)> {
  claim result.all_distinct(it => it.0)
  claim every (id, saved) in result {
    identical(@matches.row(id), some(saved))
      and saved.kickoff == kickoff
      and @finishes.row(id) is none
  }

  claim every id: Text {
    if @matches.row(id) is some(saved) and saved.kickoff == kickoff and @finishes.row(id) is none {
      result.has((id, saved))
    }
  }

  prove @matches.entries().all_distinct(row => row.0)
  @matches.all()
    .to_list()
    .filter(((id, saved)) => saved.kickoff == kickoff and not @finishes.has(id))
}

// What a match's plan was for at full time, or none if it's open.
pub fn State.kept_basis(self, id: Text, saved: SavedMatch) -> Basis? {
  // It goes by that match's own rows, which stay as they were, and so by no other match.
  claim (result is none) == (@finishes.row(id) is none)
  claim if @finishes.row(id) is some(finish) {
    result == (finish.basis?.restored() else saved.booking(id).alone())
  }

  @finishes.read(id, finish => finish.basis?.restored() else saved.booking(id).alone())
}

// What full time would keep of an open match.
pub fn State.plan_to_keep(self, id: Text, saved: SavedMatch) -> Finish {
  @plan_to_keep_with(@schedule(), id, saved)
}

// The same, for a caller with several matches, since the schedule is slow to work out.
pub fn State.plan_to_keep_with(self, schedule: Schedule, id: Text, saved: SavedMatch) -> Finish {
  claim result.ranking == @ranking
  claim result.features.map((feature_id, feature) => (feature_id, feature)) == @features.entries()
  claim result.basis?.restored() == schedule.basis(saved.booking(id))

  Catalog { features, ranking } = @catalog()
  Finish { features, ranking, basis: SavedBasis(schedule.basis(saved.booking(id))) }
}

// A feature has one real switch, whichever match ticked it off.
pub fn State.is_off(self, feature_id: Text) -> Bool {
  claim result == any match_id: Text { @ticks.row((match_id, feature_id)) is not none }

  (match_id, _) = @ticks.all().keys().first_where(key => key.1 == feature_id) else return false
  prove @ticks.row((match_id, feature_id)) is not none
  true
}

// Whether someone is on duty for a match that hasn't finished.
pub fn State.has_open_duty(self, user_id: Text) -> Bool {
  claim result == any id: Text {
    @matches.row(id)?.on_duty == user_id and @finishes.row(id) is none
  }

  @matches.all().to_list().any(((id, saved)) => saved.on_duty == user_id and not @finishes.has(id))
}

// Whether someone is on duty for a match that has ticked this feature off.
pub fn State.has_duty_for(self, user_id: Text, feature_id: Text) -> Bool {
  claim result == any id: Text {
    @matches.row(id)?.on_duty == user_id and @ticks.row((id, feature_id)) is not none
  }

  @ticks.all().keys().any(key => key.1 == feature_id and @matches.get(key.0)?.on_duty == user_id)
}

pub fn State.protects(self, feature_id: Text) -> Bool {
  // The route and the rule for ticks both call this, so only this would notice it looking at the
  // wrong features.
  claim every id in @ranking.essential {
    if @features.row(id) is some(saved) and (id == feature_id or saved.needs.has(feature_id)) {
      result
    }
  }

  is_protected(@catalog().in_order(), feature_id)
}

// With the claim above, this reaches all that an essential feature needs, however indirectly.
pub proof fn protection_follows_needs(db: State, id: Text, need: Text) {
  require db.features.row(id) is some(saved) and saved.needs.has(need)
  require db.protects(id) returns _ and db.protects(need) returns _
  claim if db.protects(id) { db.protects(need) }

  dependencies.protection_spreads(db.catalog().in_order())
}

pub const database = saved_state.Database<State>.new()

// Users sign in with an email address that they've shown is theirs. Their session is in a cookie.
pub const store_options: saved_state.Options = saved_state.Options {
  members: members.Options {
    token_transport: :cookie,
    names: :confirmed_emails,
    // So that an admin who leaves can be removed by another.
    top_role: Role.admin.rank(),
  },
  // A kick-off's matches finish in one change, each with its own copy of the features. For 400
  // matches and 200 features, that can be more than the usual 64 MiB.
  max_change_bytes: 256 << 20,
}

pub State is saved_state.Stored {
  keeps_members = true
  keeps_jobs = true
  staff_role = Role.admin.rank()  // The lowest rank for an export that takes `Staff`.

  // This runs after every change, whichever mutation or job made it. If a rule is broken, nothing
  // is saved, and the log gets its sentence. A `proved require` shows that no change can break its
  // rule. That line never runs, so the rule's result needs a name, which is its function's in
  // rules.stet.
  fn rules(before: State, after: State, edit tx: saved_state.Tx) {
    // A new table won't compile until it's listed here. Give it rules too.
    State { names: _, ranking: _, features: _, matches: _, ticks: _, finishes: _, history: _ } =
      after
    role = roles.with_rank(tx.role)

    // Names
    tx.guard_rule(
      "only an admin can set someone else's name",
      rules.admins_name_others(before, after, tx.user_id, role),
    )

    new_user_names_differ = tx.keeps_rule(
      "nobody is given someone else's name",
      rules.new_user_names_differ(before, after),
    )
    proved require new_user_names_differ

    tx.guard_rule(
      "no feature is given another's name",
      rules.new_feature_names_differ(before, after),
    )

    tx.guard_rule(
      "no person, feature or match is given a name that's blank or sets its own direction",
      rules.new_names_are_legible(before, after),
    )

    // Features and the ranking
    product_leads_rank = tx.keeps_rule(
      "only the product lead can change the ranking",
      rules.product_leads_rank(before, after, role),
    )
    proved require product_leads_rank

    engineers_enter_features = tx.keeps_rule(
      "only an engineer can enter a feature",
      rules.engineers_enter_features(before, after, role),
    )
    proved require engineers_enter_features

    essentials_stay =
      tx.keeps_rule("an essential feature isn't removed", rules.essentials_stay(before, after))
    proved require essentials_stay

    features_in_use_stay = tx.keeps_rule(
      "a feature isn't removed while it's needed or switched off",
      rules.features_in_use_stay(before, after),
    )
    proved require features_in_use_stay

    // Matches and duty
    engineers_change_matches = tx.keeps_rule(
      "only an engineer can change a match",
      rules.engineers_change_matches(before, after, role),
    )
    proved require engineers_change_matches

    matches_in_use_stay = tx.keeps_rule(
      "a match isn't deleted while it has a feature switched off",
      rules.matches_in_use_stay(before, after),
    )
    proved require matches_in_use_stay

    duty_is_chosen = tx.keeps_rule(
      "nobody is put on duty by someone else",
      rules.duty_is_chosen(before, after, tx.user_id),
    )
    proved require duty_is_chosen

    duty_is_given_up = tx.keeps_rule(
      "someone else's duty only ends by a takeover, or by an admin relieving them",
      rules.duty_is_given_up(before, after, tx.user_id, role),
    )
    proved require duty_is_given_up

    duty_counts = tx.keeps_rule(
      "only the engineer on duty counts the crowd",
      rules.duty_counts(before, after, tx.user_id),
    )
    proved require duty_counts

    // Ticks
    duty_ticks = tx.keeps_rule(
      "only the engineer on duty ticks, in their own name",
      rules.duty_ticks(before, after, tx.user_id, role),
    )
    proved require duty_ticks

    duty_clears = tx.keeps_rule(
      "a tick is only cleared by the engineer on duty for an open match, or for one that has it off",
      rules.duty_clears(before, after, tx.user_id, role),
    )
    proved require duty_clears

    one_tick_for_each_switch = tx.keeps_rule(
      "a feature only gets a tick while it has none, and loses all of them at once",
      rules.one_tick_for_each_switch(before, after),
    )
    proved require one_tick_for_each_switch

    protected_stay_on = tx.keeps_rule(
      "nothing that has to stay on is ticked off",
      rules.protected_stay_on(before, after),
    )
    proved require protected_stay_on

    // Full time
    duty_calls_time = tx.keeps_rule(
      "only the engineer on duty calls full time, or reopens a match",
      rules.duty_calls_time(before, after, tx.user_id, role),
    )
    proved require duty_calls_time

    full_time_keeps_the_plan = tx.keeps_rule(
      "full time keeps the features and the ranking of that moment",
      rules.full_time_keeps_the_plan(before, after),
    )
    proved require full_time_keeps_the_plan

    full_time_keeps_the_basis = tx.keeps_rule(
      "full time keeps the plan's crowd, capacity and partners",
      rules.full_time_keeps_the_basis(before, after),
    )
    proved require full_time_keeps_the_basis

    finished_stay =
      tx.keeps_rule("a finished match stays as it was", rules.finished_stay(before, after))
    proved require finished_stay

    // The history
    history_is_honest = tx.keeps_rule(
      "the history is only added to, in one's own name",
      rules.history_is_honest(before, after, tx.user_id),
    )
    proved require history_is_honest

    is_recorded =
      tx.keeps_rule("every change is in the history", rules.is_recorded(before, after, tx.user_id))
    proved require is_recorded
  }

  // These say how rows agree with one another. A release also tests them on the rows that it finds.
  fn invariants(before: State, after: State, edit checks: saved_state.Checks) {
    checks.guard_rule(
      "a feature only needs other features that exist",
      rules.needs_exist(before, after),
    )
    checks.guard_rule("the ranking only has features that exist", rules.ranked_exist(after))
    checks.guard_rule("the ranking has no feature twice", rules.ranked_once(after))
    checks.guard_rule("a tick's match and feature exist", rules.ticked_exist(after))
  }
}
