import test_tabs { css }
import server/scenarios
import ../share/days { march }
import ./account { signed_in }
import ./agenda
import ./main { play }
import ./patches
import ./records
import ./test_lab { adding_holiday, pass_days }

test "the sample lab loads on any day of the week, and only once" with scenarios, test_tabs {
  play(() => {
    pass_days(each(0..7))
    admin = signed_in("admin")
    tab = admin.open_tab("/inventory")
    tab.click("Load the sample lab")
    expect tab.texts(css(".figures dd")) == ["13", "748", "11"]
    work = admin.send(Server.agenda.for_today())
    expect work.to_approve.map(it => it.plan.tag) == ["PR-302", "RT-401"]
    expect work.with_problems.map(it => it.plan.tag) == ["LT-201", "LT-102"]
    listed = admin.send(Server.patches.all()).flat_map(it => copy it.patches)
    expect listed
        .filter(it => it.readiness is not :not_ready)
        .map(it => "{it.name}: {it.readiness.name}")
      == ["Monthly security rollup: failed", "Badge release fix: ready"]
    expect admin.send(Server.sample.load()) fails e and e.message.contains("inventory is empty")
  })
}

test "the sample lab's bookings make room for the holidays that are already listed" with scenarios {
  play(() => {
    admin = signed_in("admin")
    for day in 8..=12 { admin.send(adding_holiday(day)) }
    admin.send(Server.sample.load())

    // These are PR-302's two bookings. The second was to start on March 11.
    spans = [1011, 1015].map(number => admin.send(Server.records.one(number)).summary.span)
    expect spans.map(it => (it.first, it.last, it.restored))
      == [(march(5), march(6), march(15)), (march(16), march(17), march(18))]
  })
}
