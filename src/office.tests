import test_tabs { role }
import server/scenarios { wait }
import ./helpers { figures, moved_in, sent, signed_in }
import ./main { play }
import ./decisions

test "a landlord chooses the settings" with scenarios, test_tabs {
  play(() => {
    landlord = signed_in("admin")
    tab = landlord.open_tab("/settings")
    tab.type("Currency", "Euros")
    tab.type("Time zone", "new york")
    tab.click(role(:option, "America/New York"))
    tab.type("How to pay", "By transfer")
    tab.click("Save settings")
    expect landlord.send(Server.office.settings())
      == Settings { currency: :eur, time_zone: "America/New_York", how_to_pay: "By transfer" }
  })
}

test "a tenant's settings are refused, and so is a zone that doesn't exist" with scenarios {
  play(() => {
    saving = Server.office.change_settings(Edit.of(Settings {}, Settings { time_zone: "Mars" }))
    expect moved_in("ann").0.send(saving) fails e and e.kind is :forbidden
    expect signed_in("admin").send(saving) fails e
      and e.message == "Choose a time zone from the list."
  })
}

test "a statement goes by the landlord's currency and day, and says how to pay"
    with scenarios, test_tabs {
  play(() => {
    chosen = Settings { currency: :gbp, time_zone: "Pacific/Honolulu", how_to_pay: "By transfer" }
    _ = signed_in("admin").send(Server.office.change_settings(Edit.of(Settings {}, chosen)))
    tab = moved_in("ann").0.open_tab("/")
    expect figures(tab)[0] == "£2,100.00"  // It's still February there.
    tab.click("Terms")
    expect tab.is_visible("By transfer")
  })
}

// A scene starts on March 1, when it's still February 28 in Honolulu for another hour.
test "a time zone can't turn the day back past a due date or a confirmed payment" with scenarios {
  (days_later, paid_on, is_refused) =
    each((0, "02-28", true), (1, "03-02", true), (1, "03-01", false))
  play(() => {
    wait(24h * days_later)
    ((_, id), landlord) = (moved_in("ann"), signed_in("admin"))
    landlord.send(Server.decisions.record(id, sent(3_000, paid_on)))
    rezoning = Server.office.change_settings(
      Edit.of(Settings {}, Settings { time_zone: "Pacific/Honolulu" })
    )
    if is_refused {
      expect landlord.send(rezoning) fails e and e.message.contains("after midnight there")
      wait(1h)
    }

    expect landlord.send(rezoning).time_zone == "Pacific/Honolulu"
  })
}
