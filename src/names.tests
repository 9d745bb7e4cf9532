// The history knows people by their names, so nobody may be given someone else's.
import tasks
import test_tabs { css }
import server/scenarios { checkpoint, start, wait }
import ./account { signed_in }
import ./history { deeds }
import ./main { play }
import ./people { invited }

with scenarios

test "an invitation can't take someone's name, even once they're disabled" with test_tabs {
  play(() => {
    (admin, (_, pat_id)) = (signed_in("admin"), invited("pat", :product_lead))
    if each(false, true) { admin.send(Server.people.set_disabled(pat_id, true)) }
    (everyone, lines, since) = (admin.send(Server.people.list()), deeds(admin), checkpoint())

    tab = admin.open_tab("/people")
    tab.click("Invite someone")
    tab.type("Their email", "other@example.com")
    tab.click(css("input[value=product_lead]"))
    for name in [" PAT ", "p\u{200b}at"] {
      tab.type("Their name", name)
      tab.click("Invite")
      expect tab.texts(css("dialog .field"))[0] == "Their name There's already someone called pat."
    }

    wait(20s)
    expect admin.send(Server.people.list()) == everyone and deeds(admin) == lines
    expect since.outgoing_calls("MAIL").is_empty()

    tab.type("Their name", "Pat B")
    tab.click("Invite")
    wait(20s)
    expect admin.send(Server.people.list()).map(it => it.name) == ["Admin", "pat", "Pat B"]
    expect since.outgoing_calls("MAIL").size == 1
  })
}

test "an admin from the settings gets the first free name, and adds no line" {
  play(() => {
    admin = signed_in("admin")
    admin.send(Server.people.invite("ADMIN  3", "ann@example.com", :viewer))
    lines = deeds(admin)
    for mailbox in ["second", "third", "third"] { start(["ADMIN_EMAIL={mailbox}@example.com"]) }
    expect admin.send(Server.people.list()).map(it => it.name)
      == ["Admin", "ADMIN  3", "Admin 2", "Admin 4"]
    expect deeds(admin) == lines
  })
}

test "of three invitations that ask for one name at once, just one gets it" {
  play(() => {
    admins = [signed_in("admin"), invited("al", :admin).0, invited("bo", :admin).0]
    replies = simulate(only: [], () => {
      tasks.map_index(3, at => {
        admins[at].post_call(Server.people.invite("ann", "ann{at}@example.com", :viewer))
      })
    })

    expect replies.count(reply => reply.contains("There's already someone called ann.")) == 2
    expect admins[0].send(Server.people.list()).count(it => it.name == "ann") == 1
  })
}

// A browser draws this one as "pat", though it's compared as "tap".
test "a name can't be turned round to read as someone else's" {
  play(() => {
    (admin, _) = (signed_in("admin"), invited("pat", :product_lead))
    admin.send(Server.people.invite("\u{202e}tap\u{202c}", "other@example.com", :product_lead))
    expect admin.send(Server.people.list()).map(it => it.name) == ["Admin", "pat", "tap"]
    expect deeds(admin)[0] == "Admin invited tap as a product lead"
    expect admin.send(Server.people.invite("\u{202e} ", "third@example.com", :viewer)) fails e
      and e.message == "Enter a name."
  })
}
