// The store's rules would all be kept by a server that refused everything, or saved the wrong
// figure. So this compares what it accepts and shows with the model.
import calls { Edit, Seen }
import server/scenarios { TestClient }
import ../share/dependencies { Feature }
import ../share/forms { Fixture }
import ../share/partners { Basis }
import ./duty
import ./features
import ./main { play }
import ./match_day { MatchDay }
import ./matches
import ./ranking
import ./helpers/accounts { invited }
import ./helpers/model { Action, Game, Item, MatchAction, Model, Person, PlainMatch, as_typed }
import ./helpers/team { Team }

with scenarios

// Each list is in the order of the model's cases.
data World { people: List<TestClient>, features: List<Feature>, match_ids: List<Text> }

fn World.new() -> World {
  team = Team()
  World {
    people: [copy team.eve, invited("al", :admin).0, copy team.pat, invited("vic").0],
    features: Item.all.map(item => team.feature(item.title)),
    match_ids: Game.all.map(game => team.start_match(60_000, name: game.name)),
  }
}

fn World.id(self, item: Item) -> Text { @features[Int(item)].id }

fn World.send(self, model: Model, person: Person, action: Action) {
  client = @people[Int(person)]
  match action {
    :rank(item, next) => client.send(Server.ranking.move(@id(item), next.map(it => @id(it))))
    :flip_essential(item) =>
      client.send(Server.ranking.set_essential(@id(item), not model.essential.has(item)))
    :remove(item) => {
      listed = client.send(Server.features.list())
      shown = listed.first_where(it => it.id == @id(item)) else @features[Int(item)]
      client.send(Server.features.remove(Seen.of(shown)))
    }
    :at(game, deed) => @send_for_match(client, model, game, deed)
  }
}

fn update_match(client: TestClient, id: Text, was: Fixture, now: Fixture) {
  _ = client.send(Server.matches.update(id, Edit.of(was, now)))
}

fn World.send_for_match(self, client: TestClient, model: Model, game: Game, deed: MatchAction) {
  plain = model.games.get(game) else PlainMatch {}
  (id, shown) = (@match_ids[Int(game)], as_typed(game, plain))
  match deed {
    :go_on_duty => {
      holder = client.send(Server.matches.list()).first_where(it => it.id == id)?.on_duty?.id
      client.send(Server.duty.start(id, Seen.of(holder)))
    }
    :step_down => client.send(Server.duty.step_down(id))
    :count(turnout) => client.send(Server.duty.count_crowd(id, turnout.fans))
    :forecast(turnout) =>
      update_match(client, id, shown, Fixture { ..shown, expected_crowd: turnout.fans })
    :move(slot) => update_match(client, id, shown, as_typed(game, PlainMatch { ..plain, slot }))
    :flip(item) => client.send(Server.duty.tick(id, @id(item), model.owner(item) is none))
    :tick_again(item) => client.send(Server.duty.tick(id, @id(item), true))
    :whistle if plain.kept is none => client.send(Server.duty.call_full_time(id))
    :whistle => client.send(Server.duty.reopen(id))
    :delete => client.send(Server.matches.delete(id, Seen.of(shown)))
    :whistle_for_all(unnamed) => {
      named = Game.all.filter(it => it != unnamed).map(it => @match_ids[Int(it)])
      client.send(Server.duty.call_full_time_for_all(shown.kickoff, named))
    }
  }
}

fn lineup(features: [Feature]) -> List<(Text, Bool)> {
  features.map(it => (it.name, it.is_essential))
}

fn World.expect_to_show(self, model: Model) {
  viewer = @people[Int(Person.vic)]
  expect lineup(viewer.send(Server.features.list())) == model.lineup()
  expect viewer.send(Server.matches.list()).size == model.games.size
  for game, plain in model.games {
    day = viewer.send(Server.match_day.one(@match_ids[Int(game)]))
    expect lineup(day.features) == (plain.kept else model.lineup())
    expect day.game.is_finished == (plain.kept is not none)
    expect day.game.on_duty?.name == plain.on_duty.map(it => Text(it.name))
    expect day.game.count?.crowd == plain.count
    Basis { total, capacity, partners } = day.basis
    expect (total.fans, capacity, partners) == model.basis(game)
    expect day.game.kept_crowd == plain.kept.map(_ => plain.kept_basis.0)
    @expect_ticks(model, game, day)
    match day.stage {
      :open(open) => {
        expect plain.kept is none and open.ending_together.is_empty()
        expect open.counted_total == plain.count.map(_ => model.counted())
        expect open.uncounted == model.uncounted(game)
      }
      :finished(after) => {
        expect plain.kept is not none and lineup(after.features_now) == model.lineup()
        expect after.neighbours.map(it => (it.name, Int(it.crowd), Int(it.capacity)))
          == model.neighbours(game)
      }
    }

    // Whoever is on duty is asked, as nobody else is offered it.
    asker = plain.on_duty else Person.eve
    stage = @people[Int(asker)].send(Server.match_day.one(day.game.id)).stage
    offered = if stage is :open(open) { open.ending_together.map(it => it.name) } else { [] }
    expect offered == model.question(asker, game).map(it => Text(it.name))
  }
}

fn World.expect_ticks(self, model: Model, game: Game, day: MatchDay) {
  all_off = Item.all.filter_map(item => {
    owner = try model.owner(item)
    (@id(item), owner == game, Text(owner.name), model.games[owner].kept is not none)
  })

  sent = day.ticks.map(it => (it.feature_id, it.is_own, it.match_name, it.is_match_finished))
  expect sent.sorted_by(it => it.0) == all_off
  expect day.game.own_tick_count == model.games[game].off.size
}

// Everyone who mayn't take an action tries it. Then one who may takes it, and that's the person
// beside it if possible.
fn compare(steps: [(Person, Action)]) {
  play(() => {
    world = World()
    var model = Model {}
    for (preferred, action) in steps {
      allowed = Person.all.filter(person => model.allows(person, action))
      for person in Person.all {
        if allowed.has(person) { continue }
        expect world.send(model, person, action) fails e
          and e.kind is :forbidden | :invalid | :not_found
      }

      if allowed.first() is some(first) {
        person = if allowed.has(preferred) { preferred } else { first }
        world.send(model, person, action)
        model.apply(person, action)
      }

      world.expect_to_show(model)
    }
  })
}

test "the server accepts, refuses and shows what the model does" (steps: [(Person, Action); 24]) {
  set_time_limit(5m)
  compare(steps)
}

// Generated steps seldom get this far into one match.
test "a long match day, with a handover after full time, agrees with the model" {
  compare([
    (:eve, :at(:derby, :count(:high))),
    (:eve, :at(:derby, :flip(:polls))),
    (:eve, :at(:cup, :tick_again(:polls))),
    (:eve, :at(:final, :move(:late))),
    (:eve, :at(:final, :count(:low))),
    (:eve, :at(:derby, :flip(:chat))),
    (:pat, :flip_essential(:reactions)),
    (:al, :at(:derby, :forecast(:low))),
    (:al, :at(:derby, :go_on_duty)),
    (:al, :at(:derby, :count(:usual))),
    (:al, :at(:derby, :whistle)),
    (:pat, :flip_essential(:reactions)),
    (:pat, :rank(:scores, :polls)),
    (:al, :at(:derby, :step_down)),
    (:eve, :at(:derby, :go_on_duty)),
    (:eve, :at(:derby, :flip(:polls))),
    (:eve, :at(:cup, :flip(:polls))),
    (:pat, :remove(:polls)),  // This is refused, since it's still off for the cup.
    (:eve, :at(:cup, :flip(:polls))),
    (:pat, :remove(:polls)),
    (:eve, :at(:derby, :whistle)),
    (:al, :at(:cup, :delete)),
  ])
}

test "a kick-off that two engineers share agrees with the model" {
  compare([
    (:eve, :at(:cup, :move(:short))),
    (:eve, :at(:cup, :count(:high))),
    (:al, :at(:final, :go_on_duty)),
    (:eve, :at(:derby, :whistle_for_all(none))),
    (:eve, :at(:derby, :whistle)),
    (:eve, :at(:cup, :whistle)),
    (:al, :at(:derby, :go_on_duty)),
    (:al, :at(:cup, :whistle_for_all(:final))),
    (:al, :at(:derby, :whistle_for_all(:cup))),
  ])
}
