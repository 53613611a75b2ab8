import test_tabs { css }
import server/scenarios { wait }
import ./account { signed_in }
import ./fjord { fjord, on }
import ./main { play }

test "each exception is listed with its status, and with who withdrew it"
    with scenarios, test_tabs {
  play(() => {
    f = fjord()
    _ = f.add_tuesdays()
    f.cancel(f.vik, 2, "Gale")
    f.close_from(25, 29, "Easter")
    f.publish()
    f.move(f.nes, 9, on(10, "12:00"))
    wait(48h)

    tab = signed_in("admin").open_tab("/exceptions")
    expect tab.texts(css("td:first-child")) == [
      "Move Nes from Tue 9 Mar to Wed 10 Mar, 12:00–13:00",
      "Out of service from Thu 25 Mar to Mon 29 Mar",
    ]

    expect tab.texts(css("td .badge")) == ["Not published", "Published"]
    tab.click("Withdraw: Out of service from Thu 25 Mar to Mon 29 Mar")
    tab.click("Withdraw it")
    tab.click("Past and withdrawn")
    expect tab.texts(css("td .badge")) == ["Withdrawn", "Past"] and tab.count(css("td button")) == 0
    expect tab.is_visible("liv, withdrawn by Admin")
    expect f.sverre.send(Server.exception_log.list()).all(logged => not logged.may_withdraw)
  })
}
