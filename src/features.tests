import server/scenarios
import ./main { play }
import ./people { invited }

with scenarios

test "only an engineer can add a feature" {
  play(() => {
    adding = Server.features.add(Details { name: "Chat", rate: 4 })
    (other, _) = invited("pat", each(:viewer, :product_lead))
    expect other.send(adding) fails e and e.message == "Only an engineer can do that."
    _ = invited("eve", :engineer).0.send(adding)
  })
}

test "two features can't share a name, however it's typed" {
  play(() => {
    (eve, _) = invited("eve", :engineer)
    _ = eve.send(Server.features.add(Details { name: "Fan chat", rate: 4 }))
    expect eve.send(Server.features.add(Details { name: " FAN  chat", rate: 1 })) fails e
      and e.message == "There's already a feature called Fan chat."
  })
}
