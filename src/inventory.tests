import server/scenarios
import ./account { joined }
import ./main { play }
import ./test_lab { latitude, open_lab, upgrade }

with scenarios

test "a name or a tag that's taken is refused, however it's spelled" {
  play(() => {
    lab = open_lab()
    same_model = ModelDetails { ..latitude, name: "LATITUDE " }
    expect lab.keeper.send(Server.inventory.add_model(same_model)) fails e
      and e.message == "There's already a model with that name."
    expect lab.keeper.send(Server.inventory.add_device(lab.model_id, "l1", "V1")) fails e
      and e.message == "Another device already has that tag."
    expect lab.keeper.send(Server.inventory.add_patch(lab.model_id, upgrade)) fails e
      and e.message == "There's already a patch with that name."
  })
}

test "a tester can't change the inventory" {
  play(() => {
    (lab, ann) = (open_lab(), joined("ann"))
    expect ann.send(Server.inventory.add_device(lab.model_id, "L9", "V1")) fails e
      and e.kind is :forbidden
    expect ann.send(Server.inventory.remove_patch(lab.model_id, upgrade)) fails e
      and e.kind is :forbidden
  })
}
