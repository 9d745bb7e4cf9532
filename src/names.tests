// Giving names to people, features and matches, by the rule in share/names.stet.
import calls { Edit }
import tasks
import test_tabs { BrowserTab, css, wait }
import server/scenarios { TestClient, checkpoint, start }
import ../share/roles { Role }
import ./main { play }
import ./match_day
import ./matches
import ./people
import ./state { State }
import ./helpers/accounts { invited, signed_in }
import ./helpers/deeds { deeds }
import ./helpers/team { Team, fixture }

with scenarios

const unseen: List<Text> = ["\u{fff9}", "\u{fffc}", "\u{2800}"]

// A dialog's first field, with any message.
fn name_field(tab: BrowserTab) -> Text { tab.texts(css("dialog .field"))[0] }

// ## People

// Opens the form, and fills in all but the name.
fn invitation_form(admin: TestClient, role: Role) -> BrowserTab {
  tab = admin.open_tab("/people")
  tab.click("Invite someone")
  tab.type("Their email", "other@example.com")
  tab.click(css("input[value={role.name}]"))
  tab
}

test "an invitation can't take someone's name, even once they're disabled" with test_tabs {
  play(() => {
    (admin, (_, pat_id)) = (signed_in("admin"), invited("pat", :product_lead))
    if each(false, true) { admin.send(Server.people.set_disabled(pat_id, true)) }
    (everyone, lines, since) = (admin.send(Server.people.list()), deeds(admin), checkpoint())

    tab = invitation_form(admin, :product_lead)
    for name in [" PAT ", "p\u{200b}at"] {
      tab.type("Their name", name)
      tab.click("Invite")
      expect name_field(tab) == "Their name There's already someone called pat."
    }

    wait(20s)
    expect admin.send(Server.people.list()) == everyone and deeds(admin) == lines
    expect since.outgoing_calls("MAIL").is_empty()

    tab.type("Their name", "Pat B")
    tab.click("Invite")
    wait(20s)
    expect admin.send(Server.people.list()).map(it => it.name) == ["Admin", "pat", "Pat B"]
    expect since.outgoing_calls("MAIL").size == 1
  })
}

test "an admin from the settings gets the first free name, and adds no line" {
  play(() => {
    admin = signed_in("admin")
    admin.send(Server.people.invite("ADMIN  3", "ann@example.com", :viewer))
    lines = deeds(admin)
    for mailbox in ["second", "third", "third"] { start(["ADMIN_EMAIL={mailbox}@example.com"]) }
    expect admin.send(Server.people.list()).map(it => it.name)
      == ["Admin", "ADMIN  3", "Admin 2", "Admin 4"]
    expect deeds(admin) == lines
  })
}

test "of three invitations that ask for one name at once, just one gets it" {
  play(() => {
    admins = [signed_in("admin"), invited("al", :admin).0, invited("bo", :admin).0]
    replies = simulate(only: [], () => {
      tasks.map_index(3, at => {
        admins[at].post_call(Server.people.invite("ann", "ann{at}@example.com", :viewer))
      })
    })

    expect replies.count(reply => reply.contains("There's already someone called ann.")) == 2
    expect admins[0].send(Server.people.list()).count(it => it.name == "ann") == 1
  })
}

// A browser draws this one as "pat", though it's compared as "tap".
test "a name can't be turned round to read as someone else's" {
  play(() => {
    (admin, _) = (signed_in("admin"), invited("pat", :product_lead))
    admin.send(Server.people.invite("\u{202e}tap\u{202c}", "other@example.com", :product_lead))
    expect admin.send(Server.people.list()).map(it => it.name) == ["Admin", "pat", "tap"]
    expect deeds(admin)[0] == "Admin invited tap as a product lead"
    expect admin.send(Server.people.invite("\u{202e} ", "third@example.com", :viewer)) fails e
      and e.message == "Enter a name."
  })
}

test "a character that isn't drawn doesn't make a person's name, or make it new" with test_tabs {
  play(() => {
    (admin, _) = (signed_in("admin"), invited("pat", :product_lead))
    (lines, since) = (deeds(admin), checkpoint())
    tab = invitation_form(admin, :viewer)
    for mark in unseen {
      tab.type("Their name", "pat{mark}")
      tab.click("Invite")
      expect name_field(tab) == "Their name There's already someone called pat."
    }

    tab.type("Their name", "\u{2800}")
    tab.click("Invite")
    expect name_field(tab) == "Their name Enter a name."
    wait(20s)
    expect deeds(admin) == lines and since.outgoing_calls("MAIL").is_empty()

    tab.type("Their name", "Zoë")
    tab.click("Invite")
    expect deeds(admin)[0] == "Admin invited Zoë as a viewer"
  })
}

// Only an earlier release could save these, so a scene can't start from them.
test "someone who was saved with another's name can keep it, and nobody else gets it" {
  var db = State {}
  db.names.put("first", "pat ")
  db.names.put("second", "Pat")
  people.give_name(edit db, each("first", "second"), "pat")
  expect people.give_name(edit db, "third", "PAT") fails e
    and e.message == "There's already someone called pat."
}

// ## Features and matches

test "two features can't share a name, however it's typed" {
  play(() => {
    team = Team()
    team.add("Fan quiz", 4)
    expect team.add(" FAN  quiz", 1) fails e
      and e.message == "There's already a feature called Fan quiz."
    expect team.change("Polls", it => { it.name = "chat" }) fails e
      and e.message == "There's already a feature called Chat."
  })
}

test "nor can they if one was pasted with a no-break space or an invisible character" {
  play(() => {
    team = Team()
    team.add("Fan quiz", 4)
    pasted = each("Fan\u{a0}quiz", "Fan quiz\u{200b}")
    expect team.add(pasted, 1) fails e and e.message == "There's already a feature called Fan quiz."
    expect team.change("Polls", it => { it.name = pasted }) fails e
      and e.message == "There's already a feature called Fan quiz."
  })
}

test "a feature can't be given a name that reads as another's, or as nothing" with test_tabs {
  play(() => {
    team = Team()
    (tab, lines) = (team.eve.open_tab("/features"), deeds(team.pat))
    tab.click(each("Add a feature", "Edit Polls"))
    tab.type("Load per 1,000 fans", "1")
    for mark in unseen {
      tab.type("Name", "Chat{mark}")
      tab.click("Save")
      expect name_field(tab) == "Name There's already a feature called Chat."
    }

    for blank in ["\u{200b}", "\u{2800}", "\u{202e}"] {
      tab.type("Name", blank)
      tab.click("Save")
      expect name_field(tab) == "Name Enter a name."
    }

    expect deeds(team.pat) == lines
  })
}

test "a match can't be given a name that reads as nothing" with test_tabs {
  play(() => {
    team = Team()
    (id, is_new) = (team.add_match("Derby", 40_000), each(true, false))
    (tab, lines) = (team.eve.open_tab(if is_new { "/" } else { "/matches/{id}" }), deeds(team.pat))
    tab.click(if is_new { "Add a match" } else { "Edit" })
    tab.type("Kick-off", "2027-03-06T15:00")
    for field in ["Busy for", "Expected crowd", "Server capacity"] { tab.type(field, "100") }
    for blank in ["\u{200b}", "\u{2800}", "\u{202e}"] {
      tab.type("Match", blank)
      tab.click("Save")
      expect name_field(tab) == "Match Enter a name."
    }

    expect deeds(team.pat) == lines
  })
}

test "a feature's or a match's name can't be turned round, and is otherwise saved as typed" {
  play(() => {
    team = Team()
    team.add("\u{202e}tahC", 1)
    expect deeds(team.pat)[0] == "eve added tahC, with a load of 1.00"
    for name in ["Café", "Quiz 🎉", "צ'אט"] { team.add(name, 1) }
    expect team.order()[5..] == ["tahC", "Café", "Quiz 🎉", "צ'אט"]

    id = team.add_match("\u{202e}ybreD", 40_000)
    expect team.pat.send(Server.match_day.one(id)).game.fixture.name == "ybreD"
  })
}

// ## What's saved, and how long it may be

test "only a feature's name loses the spaces at its ends" {
  play(() => {
    (team, admin) = (Team(), signed_in("admin"))
    team.add("  Quiz  ", 1)
    expect team.order().last() == "Quiz"
    _ = team.add_match(" Cup ", 40_000)
    expect team.pat.send(Server.matches.list())[0].fixture.name == " Cup "
    admin.send(Server.people.invite(" kim ", "kim@example.com", :viewer))
    expect admin.send(Server.people.list()).last()?.name == " kim "
    expect deeds(admin)[0] == "Admin invited kim as a viewer"
  })
}

test "a feature's or a match's name has up to 80 characters" with test_tabs {
  play(() => {
    (team, longest) = (Team(), "é".repeat(80))
    (address, button, label) = each(
      ("/features", "Edit Polls", "Name"),
      ("/matches/{team.add_match("Derby", 1)}", "Edit", "Match"),
    )
    tab = team.eve.open_tab(address)
    tab.click(button)
    tab.type(label, "{longest}x")
    tab.click("Save")
    expect name_field(tab) == "{label} Enter a name of up to 80 characters."
    tab.type(label, longest)
    tab.click("Save")
    expect tab.count(css("dialog")) == 0 and tab.is_visible(longest)
  })
}

test "a person's name has up to 100, and its type refuses some blank ones too" with test_tabs {
  play(() => {
    (admin, longest) = (signed_in("admin"), "é".repeat(100))
    tab = invitation_form(admin, :viewer)
    for name in ["{longest}x", "\u{200b}"] {
      tab.type("Their name", name)
      tab.click("Invite")
      expect name_field(tab) == "Their name Enter a name of up to 100 characters."
    }

    tab.type("Their name", longest)
    tab.click("Invite")
    expect admin.send(Server.people.list()).last()?.name == longest
  })
}

// ## Any name, by any route

// `seen` is what a piece counts as, and `kept` is what's saved of it.
table Piece | typed: Str | seen: Str | kept: Str {
  word      | "Pat"      | "pat"     | "Pat"
  tab       | "\t"       | " "       | "\t"
  braille   | "\u{2800}" | " "       | "\u{2800}"
  joiner    | "\u{200d}" | ""        | "\u{200d}"
  control   | "\u{1f}"   | ""        | "\u{1f}"
  format    | "\u{fff9}" | ""        | "\u{fff9}"
  object    | "\u{fffc}" | ""        | "\u{fffc}"
  override  | "\u{202e}" | ""        | ""
  isolate   | "\u{2067}" | ""        | ""
}

type Route = invite | add_feature | rename_feature | add_match | rename_match

// Gives the name by this route, and returns it as it was saved.
fn give(team: Team, route: Route, name: Str) -> Text {
  match route {
    :invite => {
      admin = signed_in("admin")
      admin.send(Server.people.invite(name, "other@example.com", :viewer))
      admin.send(Server.people.list()).last()?.name else never
    }
    :add_feature => {
      team.add(name, 1)
      team.order().last() else never
    }
    :rename_feature => {
      team.change("Polls", it => { it.name = name })
      team.order()[0]
    }
    :add_match => team.pat.send(Server.match_day.one(team.add_match(name, 1))).game.fixture.name
    :rename_match => {
      id = team.add_match("Derby", 1)
      _ = team.eve.send(Server.matches.update(id, Edit.of(fixture("Derby", 1), fixture(name, 1))))
      team.pat.send(Server.match_day.one(id)).game.fixture.name
    }
  }
}

test "a name is refused if it's blank or taken, and else loses only what sets its direction" (
  route: Route,
  pieces: [Piece; 3],
) {
  typed = pieces.map(it => it.typed).join("")

  // The names' types refuse these, so they can't be sent.
  if typed.trim() == "" or (route is :invite and typed.is_blank()) { return }
  play(() => {
    team = Team()
    team.add("pat", 1)
    _ = team.add_match("pat", 1)
    (seen, kept) = (pieces.map(it => it.seen).join(""), pieces.map(it => it.kept).join(""))
    if seen.trim() == "" {
      expect give(team, route, typed) fails e and e.message == "Enter a name."
    } else if seen.trim() == "pat" and route is not :add_match | :rename_match {
      expect give(team, route, typed) fails e and e.message.ends_with("called pat.")
    } else {
      is_trimmed = route is :add_feature | :rename_feature
      expect give(team, route, typed) == if is_trimmed { kept.trim() } else { kept[..] }
    }
  })
}
