// The dialogs that ask a landlord for nothing but a reason.
import test_tabs { BrowserTab, css, role }
import server/scenarios
import ../share/money { Money }
import ./helpers { charge, owed_and_ahead, owing_a_fee, signed_in }
import ./main { play }

table Asking   | back_out: Str | accept: Str            | toast: Str               | owed_after: Money {
  waiver       | "Cancel"      | "Waive it"             | "Fee waived"             | 80
  cancellation | "Keep it"     | "Cancel it"            | "Charge cancelled"       | 50
  rejection    | "Cancel"      | "Mark as not received" | "Marked as not received" | 1_230
}

table Asking.clicks(self) -> List<Text> {
  :waiver       => ["Waive the fee for January 2027"]
  :cancellation => ["Credits and charges", "Cancel charge #1"]
  :rejection    => ["Payments", "Open payment #1", "Not received"]
}

const reason_field = "Reason, which the tenant will see"

// Returns a tenancy that owes January's fee and a charge, or 130, and the landlord's page.
fn asked(asking: Asking) -> (Text, BrowserTab) {
  id = owing_a_fee()
  charge(id, 80)
  tab = signed_in("admin").open_tab("/tenancies/{id}")
  for step in asking.clicks() { tab.click(step) }
  (id, tab)
}

test "a reason of only spaces is refused, and backing out saves nothing" with scenarios, test_tabs {
  asking = each(Asking.all)
  play(() => {
    (id, tab) = asked(asking)
    expect tab.texts(css("form footer button")) == [asking.back_out, asking.accept]
    tab.type(reason_field, "   ")
    tab.click(role(:button, asking.accept))
    expect tab.texts(css("dialog .field-error")) == ["Give a reason, in up to 200 characters."]
    expect owed_and_ahead(id) == (130, 0)

    tab.type(reason_field, "On second thought")
    tab.click(asking.back_out)
    expect not tab.is_visible(reason_field) and owed_and_ahead(id) == (130, 0)
  })
}

test "with a reason it's saved, and the dialog closes and says so" with scenarios, test_tabs {
  asking = each(Asking.all)
  play(() => {
    (id, tab) = asked(asking)
    tab.type(reason_field, "As we agreed")
    tab.click(role(:button, asking.accept))
    expect not tab.is_visible(reason_field) and tab.has_text(css(".toast"), asking.toast)
    expect owed_and_ahead(id) == (asking.owed_after, 0)
  })
}
