import test_tabs { css }
import server/scenarios
import ./account { signed_in }
import ./agenda
import ./main { play }
import ./patches
import ./test_lab { pass_days }

test "the sample lab loads on any day of the week, and only once" with scenarios, test_tabs {
  play(() => {
    pass_days(each(0..7))
    admin = signed_in("admin")
    tab = admin.open_tab("/inventory")
    tab.click("Load the sample lab")
    expect tab.texts(css(".figures dd")) == ["13", "748", "11"]
    work = admin.send(Server.agenda.for_today())
    expect work.to_approve.map(it => it.plan.tag) == ["PR-302", "RT-401"]
    expect work.with_problems.map(it => it.plan.tag) == ["LT-201", "LT-102"]
    listed = admin.send(Server.patches.all()).flat_map(it => copy it.patches)
    expect listed
        .filter(it => it.readiness is not :not_ready)
        .map(it => "{it.name}: {it.readiness.name}")
      == ["Monthly security rollup: failed", "Badge release fix: ready"]
    expect admin.send(Server.sample.load()) fails e and e.message.contains("inventory is empty")
  })
}
