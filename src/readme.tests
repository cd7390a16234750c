import test_tabs { css }
import server/scenarios { wait }
import ./helpers { figures, fill_in, in_month, signed_in }
import ./main { play }

// It's March 1 or March 7, so last month is February.
test "the example in README.md goes as it says" with scenarios, test_tabs {
  (days_later, owed): (Int, Str) = each((0, "$1,000.00"), (6, "$1,050.00"))
  play(() => {
    wait(days_later * 24h)
    tab = signed_in("admin").open_tab("/")
    tab.click("Add a tenancy")
    tab.type("Home", "The flat")
    tab.type("Tenant's name", "Ann")
    tab.type("Tenant's email", "ann@example.com")
    tab.type("Monthly rent (USD)", "1000")
    tab.type("First rent is due on", "2027-02-01")
    tab.type("Days of grace", "5")
    tab.type("Late fee (USD)", "50")
    tab.click("Add tenancy")
    expect in_month(tab, "02", ".verdict span") == ["$1,000.00 short on Feb 6", "Late fee $50.00"]

    tab.click("Record a payment")
    fill_in(tab, "1000", "02-03")
    expect tab.texts(css(".fee-changes li"))
      == ["The $50.00 fee for February 2027 would be removed."]
    tab.click("Record payment")
    expect in_month(tab, "02", ".badge") == ["On time"]
      and in_month(tab, "02", ".shortfall").is_empty()
    expect figures(tab)[0] == owed
  })
}
