// What the server saves, and the rules that it follows. Rows are held in memory, and each change is
// synced to a log on disk before the reply is sent.
import server/members
import server/saved_state
import server/store
import ./catalog { Catalog }
import ./records { Ranking, SavedEntry, SavedFeature, SavedMatch, SavedTick }
import ../share/roles { Role }

// A form shows the message that follows each `where`.
pub type UserName = Text
  where not it.is_blank() and it.char_count() <= 100, "Enter a name of up to 100 characters."

pub data FeatureIndexes { name: store.Index<Text>, need: store.Index<Text> }

pub FeatureIndexes is store.Indexes<Text, SavedFeature> {
  fn add_keys(edit self, _id: Text, feature: SavedFeature) {
    @name.add_unique(records.name_key(feature.name))
    for id in feature.needs { @need.add(id) }
  }
}

pub data EntryIndexes { match_id: store.Index<Text> }

pub EntryIndexes is store.Indexes<Text, SavedEntry> {
  fn add_keys(edit self, _id: Text, entry: SavedEntry) {
    if entry.match_id is some(id) { @match_id.add(id) }
  }
}

// Everyone on the team may see all of these rows, so none is private.
pub type State {
  // By user id. Show these to others, and not email addresses.
  pub names: store.Table<Text, UserName> = store.Table(),
  pub features: store.Table<Text, SavedFeature, store.InMemory, FeatureIndexes> = store.Table(),
  pub ranking: Ranking = Ranking {},
  pub matches: store.Table<Text, SavedMatch> = store.Table(),
  pub ticks: store.Table<(Text, Text), SavedTick> = store.Table(),  // by match and then feature
  pub history: store.Table<Text, SavedEntry, store.InMemory, EntryIndexes> = store.Table(),
}

pub State is store.Tables

pub fn State.catalog(self) -> Catalog {
  Catalog { features: @features.all().to_map(), ranking: @ranking }
}

pub const database = saved_state.Database<State>.new()

// Users sign in with an email address that they've shown is theirs. Their session is in a cookie.
pub const store_options: saved_state.Options = saved_state.Options {
  members: members.Options {
    token_transport: :cookie,
    names: :confirmed_emails,
    // So that an admin who leaves can be removed by another.
    top_role: Role.admin.rank(),
  },
}

pub State is saved_state.Stored {
  keeps_members = true
  keeps_jobs = true
  staff_role = Role.admin.rank()  // The lowest rank for an export that takes `Staff`.

  // This runs after every change, whichever mutation, job or sign-up made it. If a rule is broken,
  // nothing is saved. To add a rule, copy one of these, and test it in state.tests.
  fn rules(before: State, after: State, edit tx: saved_state.Tx) {
    // A new table won't compile until it's listed here. Give it a rule, or write `name: _`.
    State { names, features, ranking, matches, ticks, history } = after

    only_own_name = names.all_changes(before.names, (member_id, _, _) => member_id == tx.user_id)
    tx.guard_rule(
      "only an admin can set someone else's name",
      only_own_name or tx.role >= Role.admin.rank(),
    )

    role = roles.with_rank(tx.role)
    by_lead = role is :product_lead or ranking == before.ranking
    kept_ranking = tx.keeps_rule("only the product lead can change the ranking", by_lead)
    proved require kept_ranking

    by_engineer = features.all_changes(before.features, (_, _, feature) => {
      role.may(:engineering) or (feature is none and role is :product_lead)
    })

    kept_features = tx.keeps_rule("only an engineer can enter a feature", by_engineer)
    proved require kept_features

    essentials_stay = features.all_changes(before.features, (id, _, feature) => {
      feature is not none or not before.ranking.essential.has(id)
    })

    kept_essentials = tx.keeps_rule("an essential feature isn't removed", essentials_stay)
    proved require kept_essentials

    matches_by_engineer = matches.all_changes(before.matches, (_, _, _) => role.may(:engineering))
    kept_matches = tx.keeps_rule("only an engineer can change a match", matches_by_engineer)
    proved require kept_matches

    is_volunteer = matches.all_new_values(
      before.matches,
      saved => saved.on_duty,
      id => id is none or id == tx.user_id,
    )
    kept_duty = tx.keeps_rule("nobody is put on duty by someone else", is_volunteer)
    proved require kept_duty

    by_duty = ticks.all_changes(before.ticks, (key, _, tick) => {
      role.may(:engineering)
        and before.matches.get(key.0)?.on_duty == tx.user_id
        and (tick is none or tick?.user_id == tx.user_id)
    })

    kept_ticks = tx.keeps_rule("only the engineer on duty ticks, in their own name", by_duty)
    proved require kept_ticks

    may_go_off = ticks.all_changes(
      before.ticks,
      (key, _, tick) => tick is none or not before.catalog().protects(key.1),
    )
    kept_protection = tx.keeps_rule("nothing that has to stay on is ticked off", may_go_off)
    proved require kept_protection

    is_honest = history.all_old_rows(before.history, _ => false)
      and history.all_new_values(before.history, entry => entry.user_id, id => id == tx.user_id)
    kept_history = tx.keeps_rule("the history is only added to, in one's own name", is_honest)
    proved require kept_history

    is_recorded = history.size() > before.history.size() or after.has_same_plans(before)
    kept_record = tx.keeps_rule("every change is in the history", is_recorded)
    proved require kept_record
  }

  // These say how rows agree with one another. A release also tests them on the rows that it finds.
  fn invariants(before: State, after: State, edit checks: saved_state.Checks) {
    State { features, ranking, matches, ticks, .. } = after
    needs_exist = features.all_changes(before.features, (id, _, feature) => match feature {
      some(saved) => saved.needs.all(need => need != id and features.has(need))
      none => features.count_by(it => it.need, id) == 0
    })

    checks.guard_rule("a feature only needs other features that exist", needs_exist)

    ranked_exist = (ranking.order + ranking.essential).all(id => features.has(id))
    checks.guard_rule("the ranking only has features that exist", ranked_exist)

    // This reads every tick, but there are only as many as there are switches off right now.
    ticked_exist = ticks.all().keys().all(key => matches.has(key.0) and features.has(key.1))
    checks.guard_rule("a tick's match and feature exist", ticked_exist)
  }
}

fn State.has_same_plans(self, before: State) -> Bool {
  @ranking == before.ranking
    and @features.all_changes(before.features, (_, _, _) => false)
    and @matches.all_changes(before.matches, (_, _, _) => false)
    and @ticks.all_changes(before.ticks, (_, _, _) => false)
}
