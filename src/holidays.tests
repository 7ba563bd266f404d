import tasks
import test_tabs
import server/scenarios { kill, start }
import ../share/days { date_of, march }
import ./account { joined }
import ./main { play }
import ./people { invited }
import ./test_lab { Lab, adding_holiday, open_rollup_lab, pass_days, removing_holiday, rows_in }

with scenarios

fn listed(lab: Lab) -> List<Text> {
  lab.keeper.send(Server.holidays.list()).holidays.map(it => "{it.day - march(0)} {it.name}")
}

test "a keeper adds and removes holidays under Inventory, where they're listed by date"
    with test_tabs {
  play(() => {
    tab = open_rollup_lab().keeper.open_tab("/inventory")
    tab.click("Holidays")
    expect tab.is_visible("There are none yet.")
    for (day, name) in [(9, "Fair"), (6, " Parade "), (8, "Fair")] {
      tab.type("Holiday date", "{date_of(march(day))}")
      tab.type("Holiday name", name)
      tab.click("Add holiday")
    }

    expect rows_in(tab, "Listed holidays") == [
      "Sat, Mar 6, 2027 Parade Remove",
      "Mon, Mar 8, 2027 Fair Remove",
      "Tue, Mar 9, 2027 Fair Remove",
    ]

    tab.click("Remove Mon, Mar 8, 2027")
    kill()
    start([])
    pass_days(5)
    tab.reload()
    expect rows_in(tab, "Listed holidays")
      == ["Sat, Mar 6, 2027 Parade", "Tue, Mar 9, 2027 Fair Remove"]
  })
}

test "a holiday needs a name, and a date that's to come and isn't listed" with test_tabs {
  play(() => {
    lab = open_rollup_lab()
    lab.add_holiday(10)
    tab = lab.keeper.open_tab("/inventory/holidays")
    refused = [
      (4, "   ", "Enter a name of up to 60 characters."),
      (4, "\u{a0}", "Enter a name of up to 60 characters."),
      (4, "é".repeat(61)[..], "Enter a name of up to 60 characters."),
      (0, "Fair", "A holiday can only be added before its day."),
      (1, "Fair", "A holiday can only be added before its day."),
      (10, "Fair", "That date is already listed."),
    ]

    for (day, name, reason) in refused {
      tab.type("Holiday date", "{date_of(march(day))}")
      tab.type("Holiday name", name)
      tab.click("Add holiday")
      expect tab.is_visible(reason) and listed(lab) == ["10 Founders Day"]
    }

    lab.add_holiday(2, "é".repeat(60))
    expect listed(lab) == ["2 {"é".repeat(60)}", "10 Founders Day"]
  })
}

test "only a keeper changes the holidays, and only before their days" {
  play(() => {
    (lab, ann) = (open_rollup_lab(), joined("ann"))
    for day in [3, 10] { lab.add_holiday(day) }
    expect ann.send(adding_holiday(4)) fails e and e.kind is :forbidden
    expect ann.send(removing_holiday(10)) fails e and e.kind is :forbidden
    pass_days(each(2, 3))
    expect lab.remove_holiday(3) fails e
      and e.message == "A holiday can only be removed before its day."
    lab.remove_holiday(10)
    expect listed(lab) == ["3 Founders Day"]
  })
}

test "a holiday isn't removed from a page that's behind" {
  play(() => {
    lab = open_rollup_lab()
    expect lab.remove_holiday(3) fails e and e.message == "That date is no longer listed."
    lab.add_holiday(3, "Fair")
    expect lab.remove_holiday(3) fails e and e.code == "changed_elsewhere"
  })
}

test "if two keepers add a date at once, it has the name from the one who succeeds" {
  play(() => {
    (lab, (lee, _)) = (open_rollup_lab(), invited("lee", :keeper))
    racing = [
      lab.keeper.new_call(adding_holiday(3, "Fair")),
      lee.new_call(adding_holiday(3, "Parade")),
    ]
    simulate(only: [], () => {
      replies = tasks.map_index(2, i => racing[i].send())
      expect replies.count(reply => reply.contains("already listed")) == 1
      expect listed(lab) == [if replies[0].status() < 300 { "3 Fair" } else { "3 Parade" }]
    })
  })
}
