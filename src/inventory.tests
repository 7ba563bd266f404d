import test_tabs { css }
import server/scenarios
import ./account { joined }
import ./main { play }
import ./test_lab { latitude, open_lab, rows_in, upgrade }

with scenarios

test "a name or a tag that's taken is refused, however it's spelled" {
  play(() => {
    lab = open_lab()
    same_model = ModelDetails { ..latitude, name: "LATITUDE " }
    expect lab.keeper.send(Server.inventory.add_model(same_model)) fails e
      and e.message == "There's already a model with that name."
    expect lab.keeper.send(Server.inventory.add_device(lab.model_id, "l1", "V1")) fails e
      and e.message == "Another device already has that tag."
    expect lab.keeper.send(Server.inventory.add_patch(lab.model_id, upgrade)) fails e
      and e.message == "There's already a patch with that name."
  })
}

test "a tester can't change the inventory" {
  play(() => {
    (lab, ann) = (open_lab(), joined("ann"))
    expect ann.send(Server.inventory.add_device(lab.model_id, "L9", "V1")) fails e
      and e.kind is :forbidden
    expect ann.send(Server.inventory.remove_patch(lab.model_id, upgrade)) fails e
      and e.kind is :forbidden
  })
}

test "a keeper sets up a model through the page, and sees what it covers" with test_tabs {
  play(() => {
    tab = open_lab().keeper.open_tab("/inventory/new")
    tab.type("Make and model", "LaserJet")
    tab.type("Kind", "printer")
    tab.type("Software that's patched", "Firmware")
    tab.type("Working days to restore", "1")
    tab.click("Add model")
    tab.type("Asset tag", "pr-1")
    tab.type("Installed version", "5.1a")
    tab.click("Add device")
    for i, (version, machines) in [("5.1A", "30"), ("4.0", "7")] {
      tab.click("Add a version")
      tab.type("Version {i + 1}", version)
      tab.type("Machines {i + 1}", machines)
    }

    tab.click("Save counts")
    expect rows_in(tab, "Test devices") == ["PR-1 5.1A Working 30 machines"]
    tab.type("Patch name", "Spring update")
    tab.type("Version it installs", "5.2")
    tab.click("Add patch")
    tab.click("Remove Spring update")
    expect tab.count(css(".patches li")) == 0
    tab.type("Make and model", "HP LaserJet")
    tab.click("Save details")

    tab.click("Inventory")
    expect tab.texts(css(".figures dd")) == ["4", "37", "7"]
    expect rows_in(tab, "HP LaserJet") == ["4.0 7 None No stand-in", "5.1A 30 PR-1 Last device"]

    tab.click("PR-1")
    expect tab.texts(css(".figures dd")) == ["30"]
    tab.click("Record its actual state")
    tab.type("Version it's really on", "4.0")
    tab.click("Record state")
    expect tab.texts(css(".figures dd")) == ["7"] and tab.is_visible("Recorded on 4.0, working.")
  })
}
