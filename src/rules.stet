// The tests that `State.rules` and `State.invariants` make of every change, in the same order and
// under the same names. Each is given the State as it was before and after.
import ../share/names { name_key, sets_direction }
import ../share/roles { Role }
import ./records { SavedMatch }
import ./state { State }

// ## Names

pub fn admins_name_others(before: State, after: State, user_id: Text, role: Role) -> Bool {
  role is :admin or after.names.all_changes(before.names, (id, _, _) => id == user_id)
}

pub fn new_user_names_differ(before: State, after: State) -> Bool {
  after.names.all_new_values(
    before.names,
    name => name_key(name),
    key => after.names.count_by(it => it.name, key) == 1,
  )
}

pub fn new_feature_names_differ(before: State, after: State) -> Bool {
  after.features.all_new_values(
    before.features,
    feature => name_key(feature.name),
    key => after.features.count_by(it => it.name, key) == 1,
  )
}

// This isn't part of the names' types, since some that were saved earlier would fail it.
pub fn new_names_are_legible(before: State, after: State) -> Bool {
  after.names.all_new_values(before.names, name => name, name => is_legible(name))
    and after.features.all_new_values(before.features, it => it.name, name => is_legible(name))
    and after.matches.all_new_values(before.matches, it => it.name, name => is_legible(name))
}

// This checks what `names.legible_name` returns, so it mustn't call that.
fn is_legible(name: Str) -> Bool {
  not name_key(name).is_empty() and not name.chars.any(sets_direction)
}

// ## Features and the ranking

pub fn product_leads_rank(before: State, after: State, role: Role) -> Bool {
  role is :product_lead or after.ranking == before.ranking
}

// The product lead may remove a feature, but not add or edit one.
pub fn engineers_enter_features(before: State, after: State, role: Role) -> Bool {
  after.features.all_changes(before.features, (_, _, feature) => {
    role.may(:engineering) or (feature is none and role is :product_lead)
  })
}

pub fn essentials_stay(before: State, after: State) -> Bool {
  after.features.all_changes(before.features, (id, _, feature) => {
    feature is not none or not before.ranking.essential.has(id)
  })
}

// This looks at how things stood, so a change can't get round it by removing a need or a tick too.
pub fn features_in_use_stay(before: State, after: State) -> Bool {
  after.features.all_changes(before.features, (id, _, feature) => {
    feature is not none
      or (before.features.count_by(it => it.need, id) == 0 and not before.is_off(id))
  })
}

// ## Matches and duty

pub fn engineers_change_matches(before: State, after: State, role: Role) -> Bool {
  after.matches.all_changes(before.matches, (_, _, _) => role.may(:engineering))
}

pub fn matches_in_use_stay(before: State, after: State) -> Bool {
  after.matches.all_changes(before.matches, (id, _, now) => {
    now is not none or before.ticks.count_under(id) == 0
  })
}

pub fn duty_is_chosen(before: State, after: State, user_id: Text) -> Bool {
  after.matches.all_new_values(before.matches, it => it.on_duty, id => id is none or id == user_id)
}

// Someone else's duty only ends by a takeover, or by an admin leaving the match with nobody. It
// never ends along with the match.
pub fn duty_is_given_up(before: State, after: State, user_id: Text, role: Role) -> Bool {
  after.matches.all_changes(before.matches, (_, was, now) => {
    is_anothers = was?.on_duty is not none and was?.on_duty != user_id
    not is_anothers or (now is some(saved) and (saved.on_duty is not none or role is :admin))
  })
}

// A new match has nobody on duty yet, so it can't start with a count. A deleted one takes its count
// with it.
pub fn duty_counts(before: State, after: State, user_id: Text) -> Bool {
  after.matches.all_changes(before.matches, (_, was, now) => {
    now is none or now?.count == was?.count or was?.on_duty == user_id
  })
}

// ## Ticks

pub fn duty_ticks(before: State, after: State, user_id: Text, role: Role) -> Bool {
  after.ticks.all_changes(before.ticks, ((match_id, _), _, tick) => {
    made = tick else return true
    role.may(:engineering)
      and before.matches.get(match_id)?.on_duty == user_id
      and made.user_id == user_id
  })
}

pub fn duty_clears(before: State, after: State, user_id: Text, role: Role) -> Bool {
  after.ticks.all_changes(before.ticks, ((_, feature_id), _, tick) => {
    tick is not none
      or (role.may(:engineering)
        and (before.has_open_duty(user_id) or before.has_duty_for(user_id, feature_id)))
  })
}

// This isn't an invariant, since a feature used to get a tick for each match.
pub fn one_tick_for_each_switch(before: State, after: State) -> Bool {
  after.ticks.all_changes(before.ticks, ((match_id, feature_id), _, tick) => {
    if tick is none { return not after.is_off(feature_id) }
    not before.is_off(feature_id)
      and after.ticks.all().keys().all(key => key.1 != feature_id or key.0 == match_id)
  })
}

pub fn protected_stay_on(before: State, after: State) -> Bool {
  after.ticks.all_changes(before.ticks, ((_, feature_id), _, tick) => {
    tick is none or not before.protects(feature_id)
  })
}

// ## Full time

pub fn duty_calls_time(before: State, after: State, user_id: Text, role: Role) -> Bool {
  after.finishes.all_changes(before.finishes, (id, _, _) => {
    role.may(:engineering) and before.matches.get(id)?.on_duty == user_id
  })
}

// This compares lists, since `==` ignores a Map's order, and that's the order in which features go
// if they aren't ranked.
pub fn full_time_keeps_the_plan(before: State, after: State) -> Bool {
  after.finishes.all_changes(before.finishes, (_, _, now) => {
    kept = now else return true
    kept.ranking == after.ranking
      and kept.features.map((id, saved) => (id, saved)) == after.features.all().to_list()
  })
}

// The schedule is slow to work out, so that's done once, and only if a match has finished.
pub fn full_time_keeps_the_basis(before: State, after: State) -> Bool {
  if after.finishes.all_changes(before.finishes, (_, _, now) => now is none) { return true }
  schedule = before.schedule()
  after.finishes.all_changes(before.finishes, (id, was, now) => {
    kept = now else return true
    saved = before.matches.get(id) else return false
    was is none and kept.basis?.restored() == schedule.basis(saved.booking(id))
  })
}

// Duty can still change hands, since someone has to switch everything back on.
pub fn finished_stay(before: State, after: State) -> Bool {
  same_figures = after.matches.all_changes(before.matches, (id, was, now) => {
    was is none or not before.finishes.has(id) or was.map(without_duty) == now.map(without_duty)
  })

  same_plan =
    after.finishes.all_changes(before.finishes, (_, was, now) => was is none or now is none)
  no_new_ticks = after.ticks.all_changes(before.ticks, ((match_id, _), _, tick) => {
    tick is none or not before.finishes.has(match_id)
  })

  same_figures and same_plan and no_new_ticks
}

fn without_duty(saved: SavedMatch) -> SavedMatch { SavedMatch { ..saved, on_duty: none } }

// ## The history

pub fn history_is_honest(before: State, after: State, user_id: Text) -> Bool {
  after.history.all_old_rows(before.history, _ => false)
    and after.history.all_new_values(before.history, entry => entry.user_id, id => id == user_id)
}

// An invitation or a withdrawal shows here as a change to someone else's name. A rule can't see an
// account as it was before, so roles and disabling are left to people_model.tests.
pub fn is_recorded(before: State, after: State, user_id: Text) -> Bool {
  is_unchanged = after.ranking == before.ranking
    and after.names.all_changes(before.names, (id, _, _) => id == user_id)
    and after.features.all_changes(before.features, (_, _, _) => false)
    and after.matches.all_changes(before.matches, (_, _, _) => false)
    and after.ticks.all_changes(before.ticks, (_, _, _) => false)
    and after.finishes.all_changes(before.finishes, (_, _, _) => false)
  is_unchanged or after.history.size() > before.history.size()
}

// ## Invariants

pub fn needs_exist(before: State, after: State) -> Bool {
  after.features.all_changes(before.features, (id, _, feature) => match feature {
    some(saved) => saved.needs.all(need => need != id and after.features.has(need))
    none => after.features.count_by(it => it.need, id) == 0
  })
}

pub fn ranked_exist(after: State) -> Bool {
  (after.ranking.order + after.ranking.essential).all(id => after.features.has(id))
}

// Removing a feature only takes it from one place in the ranking.
pub fn ranked_once(after: State) -> Bool {
  Set.of(after.ranking.order).size == after.ranking.order.size
}

// This reads every tick, but there are only as many as there are switches off right now.
pub fn ticked_exist(after: State) -> Bool {
  after.ticks.all().keys().all(((match_id, feature_id)) => {
    after.matches.has(match_id) and after.features.has(feature_id)
  })
}
