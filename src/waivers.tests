import test_tabs
import server/scenarios
import ./helpers { fallen_behind, figures, in_month, month_of, signed_in }
import ./main { play }

test "a waived fee is no longer owed, and what was paid for it moves on" with scenarios, test_tabs {
  play(() => {
    (ann, id) = fallen_behind()
    office = signed_in("admin").open_tab("/tenancies/{id}")
    office.click("Waive the fee for January 2027")
    office.type("Reason, which the tenant will see", "First time")
    office.click("Waive it")

    tab = ann.open_tab("/")
    expect in_month(tab, "01", ".verdict span") == ["$400.00 short on Jan 6", "Fee waived"]
    expect tab.is_visible("The landlord waived the fee: “First time”")
    expect in_month(tab, "02", ".status") == ["$25.00 of the fee is unpaid"]
    expect figures(tab)[0] == "$1,025.00" and in_month(tab, "02", "button").is_empty()
  })
}

test "only a landlord waives a fee, and only one that's charged" with scenarios {
  play(() => {
    ((ann, id), landlord) = (fallen_behind(), signed_in("admin"))
    waiving = Server.waivers.waive(id, month_of(1), "Just this once")
    expect ann.send(waiving) fails e and e.kind is :forbidden
    landlord.send(waiving)
    expect landlord.send(Server.waivers.waive(id, month_of(each(1, 3)), "Again")) fails e
      and e.message == "That month has no fee to waive."
  })
}
