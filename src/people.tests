import test_tabs { css }
import server/scenarios { checkpoint }
import ./main { play }
import ./helpers/accounts { choose_password, id_of, invited, signed_in }

test "an admin invites someone as an admin, demotes them, and disables them"
    with scenarios, test_tabs {
  play(() => {
    (office, since) = (signed_in("admin").open_tab("/account"), checkpoint())
    office.click("People")
    office.click("Invite someone")
    office.type("Their name", "ann")
    office.type("Their email", "ann@example.com")
    office.click(css("input[value=admin]"))
    office.click("Invite")
    choose_password("ann", since)

    ann = signed_in("ann")
    expect ann.send(Server.people.list()).size == 2
    office.click("Change ann@example.com")
    office.click("Make viewer")
    expect ann.send(Server.people.list()) fails e and e.kind is :forbidden
    office.click("Change ann@example.com")
    office.click("Disable")
    expect ann.send(Server.people.list()) fails e and e.kind is :signed_out
  })
}

test "nobody but an admin can invite someone, give a role or disable an account" with scenarios {
  play(() => {
    ((ann, ann_id), (_, bo_id)) = (invited("ann", each(:engineer, :product_lead)), invited("bo"))
    for call in [
      Server.people.invite("cy", "cy@example.com", :viewer),
      Server.people.set_role(ann_id, :admin),
      Server.people.set_role(bo_id, :engineer),
      Server.people.set_disabled(bo_id, true),
    ] {
      expect ann.send(call) fails e and e.kind is :forbidden
    }
  })
}

test "an admin can disable another, even the first, but not themselves" with scenarios {
  play(() => {
    ((ann, ann_id), first) = (invited("ann", :admin), signed_in("admin"))
    ann.send(Server.people.set_disabled(id_of(ann, "admin"), true))
    expect first.send(Server.people.list()) fails e and e.kind is :signed_out
    expect ann.send(Server.people.set_disabled(ann_id, true)) fails e and e.kind is :forbidden
  })
}

test "People warns while no product lead can sign in" with scenarios, test_tabs {
  play(() => {
    (_, tab) = (invited("pat", :product_lead), signed_in("admin").open_tab("/people"))
    expect tab.count(css(".alert")) == 0
    tab.click("Change pat@example.com")
    tab.click("Disable")
    expect tab.texts(css(".alert")) == ["There's no product lead, so nobody can rank the features."]
    tab.click("Change pat@example.com")
    tab.click("Enable")
    expect tab.count(css(".alert")) == 0
  })
}
