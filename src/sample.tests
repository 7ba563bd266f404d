import test_tabs { css }
import server/scenarios
import ../share/days { march }
import ./account { signed_in }
import ./agenda
import ./main { play }
import ./patches
import ./records
import ./test_lab { adding_holiday, pass_days, rows_in }

test "the sample lab loads on any day of the week, and only once" with scenarios, test_tabs {
  play(() => {
    pass_days(each(0..7))
    admin = signed_in("admin")
    tab = admin.open_tab("/inventory")
    tab.click("Load the sample lab")
    expect tab.texts(css(".figures dd")) == ["13", "748", "11"]
    work = admin.send(Server.agenda.for_today())
    expect work.to_approve.map(it => it.plan.tag) == ["PR-302", "RT-401"]
    expect work.with_problems.map(it => it.plan.tag) == ["LT-201", "LT-102"]
    listed = admin.send(Server.patches.all()).flat_map(it => copy it.patches)
    expect listed
        .filter(it => it.readiness is not :not_ready)
        .map(it => "{it.name}: {it.readiness.name}")
      == ["Monthly security rollup: failed", "Badge release fix: ready"]
    expect admin.send(Server.sample.load()) fails e and e.message.contains("inventory is empty")
  })
}

test "the sample lab's bookings make room for the holidays that are already listed" with scenarios {
  play(() => {
    admin = signed_in("admin")
    for day in 8..=12 { admin.send(adding_holiday(day)) }
    admin.send(Server.sample.load())

    // These are PR-302's two bookings. The second was to start on March 11.
    spans = [1011, 1015].map(number => admin.send(Server.records.one(number)).summary.span)
    expect spans.map(it => (it.first, it.last, it.restored))
      == [(march(5), march(6), march(15)), (march(16), march(17), march(18))]
  })
}

test "README.md's example works as it's shown, on any day of the week" with scenarios, test_tabs {
  play(() => {
    pass_days(each(0..7))
    tab = signed_in("admin").open_tab("/")
    tab.click("Inventory")
    tab.click("Load the sample lab")

    tab.click("Find a device")
    tab.type("Installed version", "5.6")
    expect tab.texts(css("tbody a b")) == ["PR-301", "PR-302"]
    availability = tab.texts(css(".availability"))
    expect availability[0].starts_with("Free from") and availability[1] == "Free"

    tab.click("Book PR-302")
    expect tab.value("First day") == tab.value("Return date")
    tab.click("Badge release fix Installs 5.7")
    tab.click("Yes, I'll roll it back before returning the device")
    tab.click("Continue")
    expect tab.is_visible("PR-302 is expected to be on 5.6 when you collect it.")
    tab.click("Confirm booking")
    expect tab.is_visible("Booking B1017") and tab.is_visible("Due to collect")

    tab.click("Check out B1017")
    expect tab.is_visible("On loan") and tab.is_visible("It should be on version 5.6.")

    tab.type("Version it's really on", "5.7")
    expect tab.is_visible(
      "That's unexpected. Later borrowers who need another version will be warned."
    )
    tab.click("Check in")
    expect tab.is_visible("Returned")
    expect tab.texts(css(".history li"))[0]
      .starts_with("Checked in on 5.7, working. It was expected on 5.6.")

    tab.click("Lab desk")
    with_problems = rows_in(tab, "Bookings with a problem").filter(it => it.contains("PR-302"))
    expect with_problems.map(it => Text(it.first_bytes(5))) == ["B1011", "B1015"]
    tab.click("Resolve B1015")
    expect tab.is_visible("PR-302 is now expected to be on 5.7, and not 5.6.")
    expect tab.texts(css(".offers button")) == ["Switch to PR-301"]
  })
}
