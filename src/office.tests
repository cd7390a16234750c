import test_tabs { role }
import server/scenarios
import ./account { signed_in }
import ./main { play }
import ./tenancies { moved_in }

test "a landlord chooses the settings" with scenarios, test_tabs {
  play(() => {
    landlord = signed_in("admin")
    tab = landlord.open_tab("/settings")
    tab.type("Currency", "Euros")
    tab.type("Time zone", "new york")
    tab.click(role(:option, "America/New York"))
    tab.type("How to pay", "By transfer")
    tab.click("Save settings")
    expect landlord.send(Server.office.settings())
      == Settings { currency: :eur, time_zone: "America/New_York", how_to_pay: "By transfer" }
  })
}

test "a tenant's settings are refused, and so is a zone that doesn't exist" with scenarios {
  play(() => {
    saving = Server.office.change_settings(Edit.of(Settings {}, Settings { time_zone: "Mars" }))
    expect moved_in("ann").0.send(saving) fails e and e.kind is :forbidden
    expect signed_in("admin").send(saving) fails e
      and e.message == "Choose a time zone from the list."
  })
}
