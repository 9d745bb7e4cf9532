// These tests break each rule in `State.rules` on purpose. The mutations never do, so nothing else
// would notice if a rule were weakened or removed. The same works for a rule that you add.

// Reactions needs chat, and scores, which is essential, needs the feed. Eve is on duty for the
// derby, and has switched off the quiz. She has counted the replay's crowd. The final has finished.
fn sample() -> State {
  var db = State {}
  for id in ["polls", "chat", "feed", "quiz"] { put_feature(edit db, id) }
  put_feature(edit db, "reactions", needs: ["chat"])
  put_feature(edit db, "scores", needs: ["feed"])
  db.ranking = Ranking { order: ["polls", "chat"], essential: ["scores"] }
  db.matches.put("friendly", a_match())
  db.matches.put("derby", SavedMatch { ..a_match(), on_duty: "eve" })
  tick(edit db, "quiz", "eve")
  db.matches.put("replay", SavedMatch { ..a_match(), on_duty: "eve", count: a_count(50) })
  db.matches.put("final", SavedMatch { ..a_match(), on_duty: "eve" })
  db.finishes.put("final", finish_of(db, "final"))
  db.history.insert("old", entry_by("eve"))
  db
}

fn put_feature(edit db: State, id: Str, needs: List<Text> = []) {
  db.features.put(id, SavedFeature { name: id, rate: 1, needs })
}

fn a_match() -> SavedMatch {
  SavedMatch { name: "A match", kickoff: Moment.epoch(), expected_crowd: 100, capacity: 100 }
}

fn finish_of(db: State, id: Str) -> Finish { db.plan_to_keep(id, db.matches.get(id) else never) }

fn a_count(crowd: Int) -> records.SavedCount { records.SavedCount { crowd, at: Moment.epoch() } }

fn tick(edit db: State, feature_id: Str, user_id: Str, match_id: Str = "derby") {
  db.ticks.put((match_id, feature_id), SavedTick { user_id, at: Moment.epoch() })
}

fn entry_by(user_id: Str) -> SavedEntry {
  SavedEntry { user_id, at: Moment.epoch(), deed: "did something" }
}

fn passes(before: State, after: State, user_id: Str, role: Role) -> Bool {
  var tx = saved_state.fake_tx(user_id, Moment.epoch(), role.rank())
  saved_state.run_rules(before, after, edit tx)
  tx.broken_rule is none
}

// Whether the rules let someone make this edit to the sample, if they put it in the history.
fn is_allowed(user_id: Str, role: Role, make_edit: fn(edit State)) -> Bool {
  before = sample()
  var after = copy before
  make_edit(edit after)
  after.history.insert("new", entry_by(user_id))
  passes(before, after, user_id, role)
}

test "only an admin can set someone else's name" {
  expect is_allowed("ann", :viewer, db => db.names.put("ann", "Ann"))
  expect not is_allowed("bo", :product_lead, db => db.names.put("ann", "Ann"))
  expect is_allowed("bo", :admin, db => db.names.put("ann", "Ann"))
}

test "nobody is given someone else's name, but two who were saved alike can keep theirs" {
  var before = sample()
  for (id, name) in [("pat", "pat"), ("twin", "Pat"), ("ann", "ann")] { before.names.put(id, name) }
  (id, name) = (each("new", "ann", "twin"), each(" PAT", "p\u{200b}at", "Pat B"))
  var after = copy before
  after.names.put(id, name)
  after.history.insert("new", entry_by("al"))
  expect passes(before, after, "al", :admin) == (id == "twin" or name == "Pat B")
}

// Whether a person, a feature or a match may be given this name, whether it's new or renamed.
fn may_be_called(name: Str) -> Bool {
  is_allowed("al", :admin, db => match each("person", "feature", "match") {
    "person" => db.names.put("new", name)
    "feature" => db.features.put(each("new", "polls"), SavedFeature { name, rate: 1 })
    else => db.matches.put(each("new", "friendly"), SavedMatch { ..a_match(), name })
  })
}

test "no person, feature or match is given a name that sets its own direction" {
  mark = each("\u{202e}", "\u{202b}", "\u{2067}", "\u{200f}", "\u{61c}", "\u{200d}", "")
  expect may_be_called("{mark}tap") == (mark is "\u{200d}" | "")
}

test "nor one that has only spaces and invisible characters" {
  expect not may_be_called(each("\u{ad}", "\u{2800}", "\u{fffc} \u{fff9}", "\u{7}"))
}

test "only an engineer can enter a feature" (role: Role) {
  chat = SavedFeature { name: "Chat", rate: 4 }
  expect is_allowed("ann", role, db => db.features.put("chat", chat))
    == (role is :engineer | :admin)
  expect is_allowed("ann", role, db => db.features.remove("reactions")) == (role is not :viewer)
}

test "no feature is given another's name, but two that were saved alike can still be edited" {
  twin = SavedFeature { name: "Chat\u{200b}", rate: 1 }
  expect not is_allowed("eve", :engineer, db => db.features.put(each("new", "polls"), twin))

  var before = sample()
  before.features.put("twin", twin)
  var after = copy before
  after.features.put("twin", SavedFeature { ..twin, rate: 2 })
  after.history.insert("new", entry_by("eve"))
  expect passes(before, after, "eve", :engineer)
}

test "the history is only added to, in one's own name" {
  expect not is_allowed("eve", :admin, db => db.history.remove("old"))
  expect not is_allowed("ann", :admin, db => db.history.put("old", entry_by("ann")))
  expect not is_allowed("ann", :admin, db => db.history.put("forged", entry_by("eve")))
}

test "every change is in the history" {
  before = sample()
  var after = copy before
  part = each("features", "ranking", "matches", "finishes", "ticks")
  match part {
    "features" => put_feature(edit after, "video")
    "ranking" => after.ranking.order.reverse()
    "matches" => after.matches.put("cup", a_match())
    "finishes" => after.finishes.remove("final")
    else => tick(edit after, "polls", "eve")
  }

  role: Role = if part == "ranking" { :product_lead } else { :engineer }
  expect not passes(before, after, "eve", role)
  after.history.insert("new", entry_by("eve"))
  expect passes(before, after, "eve", role)
}

test "so is inviting, renaming or withdrawing someone else, but not being added oneself" {
  var before = sample()
  before.names.put("ann", "ann")
  var after = copy before
  change = each("invite", "rename", "withdraw", "arrive")
  match change {
    "invite" => after.names.put("bo", "bo")
    "rename" => after.names.put("ann", "Ann B")
    "withdraw" => after.names.remove("ann")
    else => after.names.put("al", "Admin")
  }

  expect passes(before, after, "al", :admin) == (change == "arrive")
  after.history.insert("new", entry_by("al"))
  expect passes(before, after, "al", :admin)
}

test "a feature only needs other features that exist" {
  expect is_allowed("eve", :engineer, db => put_feature(edit db, "polls", needs: ["chat"]))
  need = each("polls", "gone")
  expect not is_allowed("eve", :engineer, db => put_feature(edit db, "polls", needs: [need]))
  expect not is_allowed("eve", :engineer, db => db.features.remove("feed"))
}

test "only the product lead can change the ranking" (role: Role) {
  is_lead = role is :product_lead
  expect is_allowed("ann", role, db => db.ranking.order.reverse()) == is_lead
  expect is_allowed("ann", role, db => db.ranking.essential.clear()) == is_lead
}

test "an essential feature isn't removed" {
  expect not is_allowed("pat", :product_lead, db => {
    db.ranking.essential.clear()
    db.features.remove("scores")
  })
}

test "the ranking only has features that exist" {
  expect is_allowed("eve", :engineer, db => db.features.remove("reactions"))
  expect not is_allowed("eve", :engineer, db => db.features.remove("polls"))
  expect not is_allowed("pat", :product_lead, db => db.ranking.essential.push("gone"))
}

test "the ranking has no feature twice" {
  expect is_allowed("pat", :product_lead, db => db.ranking.order.push("quiz"))
  expect not is_allowed("pat", :product_lead, db => db.ranking.order.push("polls"))
}

test "a feature isn't removed along with another's need of it" {
  expect not is_allowed("eve", :engineer, db => {
    put_feature(edit db, "scores", needs: [])
    db.features.remove("feed")
  })
}

test "neither a feature nor a match is removed along with its tick" {
  removed = each("feature", "match", "nothing")
  is_saved = is_allowed("eve", :engineer, db => {
    db.ticks.remove(("derby", "quiz"))
    if removed == "feature" { db.features.remove("quiz") }
    if removed == "match" { db.matches.remove("derby") }
  })

  expect is_saved == (removed == "nothing")
}

test "only an engineer can change a match" (role: Role) {
  is_engineer = role is :engineer | :admin
  expect is_allowed("ann", role, db => db.matches.put("cup", a_match())) == is_engineer
  expect is_allowed("ann", role, db => db.matches.remove("friendly")) == is_engineer
}

test "nobody is put on duty by someone else" {
  with_ed = SavedMatch { ..a_match(), on_duty: "ed" }
  expect is_allowed("ed", :engineer, db => db.matches.put("derby", with_ed))
  expect not is_allowed("eve", :admin, db => db.matches.put("derby", with_ed))
}

test "only an admin takes someone else off duty without taking over" {
  expect is_allowed("eve", :engineer, db => db.matches.put("derby", a_match()))
  expect is_allowed("ed", :admin, db => db.matches.put("derby", a_match()))
  expect not is_allowed("ed", :engineer, db => db.matches.put("derby", a_match()))
}

test "nobody deletes a match that someone else is on duty for" {
  (person, role) = (each("eve", "ed"), each(Role.engineer, Role.admin))
  expect is_allowed(person, role, db => db.matches.remove("replay")) == (person == "eve")
}

test "only the engineer on duty sets, changes or clears a count" (role: Role) {
  person = each("eve", "ed")
  (id, count) = each(("derby", some(a_count(90))), ("replay", some(a_count(90))), ("replay", none))
  counted = SavedMatch { ..a_match(), on_duty: "eve", count }
  expect is_allowed(person, role, db => db.matches.put(id, counted))
    == (person == "eve" and role is :engineer | :admin)
}

test "a count can't come with a new match or a takeover, and doesn't hold up other changes" {
  eds = SavedMatch { ..a_match(), on_duty: "ed", count: a_count(50) }
  for id in ["cup", "friendly", "derby"] {
    expect not is_allowed("ed", :engineer, db => db.matches.put(id, eds))
  }

  expect is_allowed("ed", :engineer, db => db.matches.put("replay", eds))
}

test "only the engineer on duty ticks, in their own name" {
  expect is_allowed("eve", :engineer, db => tick(edit db, "polls", "eve"))
  expect not is_allowed("eve", :viewer, db => tick(edit db, "polls", "eve"))
  expect not is_allowed("eve", :engineer, db => tick(edit db, "polls", "ed"))
  expect not is_allowed("ed", :admin, db => tick(edit db, "polls", "ed"))
  expect not is_allowed("ed", :admin, db => db.ticks.remove(("derby", "quiz")))
}

// Each of the others is on duty for one match, but for Ed. The quiz was saved as ticked off for
// both the derby and the semi, which has finished.
fn with_two_ticks() -> State {
  var db = sample()
  for (id, person) in [("cup", "sam"), ("semi", "fay"), ("heat", "hal")] {
    db.matches.put(id, SavedMatch { ..a_match(), on_duty: person })
  }

  tick(edit db, "quiz", "fay", match_id: "semi")
  for id in ["semi", "heat"] { db.finishes.put(id, finish_of(db, id)) }
  db
}

test "a tick is cleared by whoever is on duty for an open match, or for one that has it off" (
  role: Role,
) {
  (before, person) = (with_two_ticks(), each("eve", "sam", "fay", "hal", "ed"))
  var after = copy before
  after.ticks.remove(("derby", "quiz"))
  after.history.insert("new", entry_by(person))
  expect not passes(before, after, person, role)
  after.ticks.remove(("semi", "quiz"))
  expect passes(before, after, person, role)
    == (person is "eve" | "sam" | "fay" and role is :engineer | :admin)
}

test "a feature only gets a tick while it has none" {
  expect not is_allowed("eve", :engineer, db => tick(edit db, "quiz", "eve", match_id: "replay"))
  later = SavedTick { user_id: "eve", at: Moment.epoch() + 1s }
  expect not is_allowed("eve", :engineer, db => db.ticks.put(("derby", "quiz"), later))
  expect not is_allowed("eve", :engineer, db => {
    for id in ["derby", "replay"] { tick(edit db, "polls", "eve", match_id: id) }
  })
}

test "nothing that has to stay on is ticked off" {
  expect not is_allowed("eve", :engineer, db => tick(edit db, each("scores", "feed"), "eve"))
}

test "a tick's match and feature exist" {
  expect not is_allowed("eve", :engineer, db => db.matches.remove("derby"))
  expect not is_allowed("eve", :engineer, db => db.features.remove("quiz"))
  expect not is_allowed("eve", :engineer, db => tick(edit db, "gone", "eve"))
}

// A start has no change to look at, so there the rules about removing things can't help.
test "saved rows are refused if something that they refer to has gone" {
  (start, gone) = (State {}, each("feed", "quiz", "derby", "nothing"))
  var found = sample()
  found.features.remove(gone)
  found.matches.remove(gone)
  for before in [start, sample()] { expect rules.needs_exist(before, found) == (gone != "feed") }
  expect rules.ticked_exist(found) == (gone != "quiz" and gone != "derby")
}

test "only the engineer on duty calls full time, or reopens a match" {
  person = each("eve", "ed")
  expect is_allowed(person, :admin, db => db.finishes.put("derby", finish_of(db, "derby")))
    == (person == "eve")
  expect is_allowed(person, :admin, db => db.finishes.remove("final")) == (person == "eve")
  expect not is_allowed(person, :product_lead, db => db.finishes.remove("final"))
}

// Whether Eve may call full time on the derby, and keep its plan with this edit.
fn may_keep(make_edit: fn(edit Finish)) -> Bool {
  var kept = finish_of(sample(), "derby")
  make_edit(edit kept)
  is_allowed("eve", :engineer, db => db.finishes.put("derby", kept))
}

test "full time keeps the features and the ranking of that moment" {
  expect may_keep(_ => {})
  expect not may_keep(kept => kept.ranking.order.reverse())
  expect not may_keep(kept => kept.ranking.essential.clear())
  expect not may_keep(kept => kept.features.retain((id, _) => id != "quiz"))
  for id in ["chat", "video"] {
    expect not may_keep(kept => { kept.features[id] = SavedFeature { name: id, rate: 2 } })
  }

  newest_first = sample().features.all().to_list().reversed()
  expect not may_keep(kept => { kept.features = Map.of(newest_first, entry => entry) })
}

test "full time keeps the plan's crowd, capacity and partners" {
  basis = SavedBasis { fans: 300, capacity: 100, partners: ["A match", "A match"] }
  expect may_keep(kept => { kept.basis = basis })
  expect not may_keep(kept => { kept.basis = none })
  expect not may_keep(kept => { kept.basis = SavedBasis { ..basis, fans: 400 } })
  expect not may_keep(kept => { kept.basis = SavedBasis { ..basis, capacity: 99 } })
  expect not may_keep(kept => { kept.basis = SavedBasis { ..basis, partners: [] } })
}

test "matches that finish together keep the plans from before any of them did" {
  in_turn = each(true, false)
  is_saved = is_allowed("eve", :engineer, db => {
    db.finishes.put("derby", finish_of(db, "derby"))
    db.finishes.put(
      "replay",
      if in_turn { finish_of(db, "replay") } else { finish_of(sample(), "replay") },
    )
  })

  expect is_saved == not in_turn
}

test "a finished match stays as it was" {
  expect is_allowed("eve", :engineer, db => db.matches.put("final", a_match()))
  larger = SavedMatch { ..a_match(), capacity: 200 }
  expect not is_allowed("eve", :engineer, db => db.matches.put("final", larger))
  expect not is_allowed("eve", :engineer, db => db.matches.remove("final"))
  emptied = Finish { ..sample().finishes.get("final") else never, features: Map() }
  expect not is_allowed("eve", :engineer, db => tick(edit db, "polls", "eve", match_id: "final"))
  expect not is_allowed("eve", :engineer, db => db.finishes.put("final", emptied))
}
