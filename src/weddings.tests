import test_tabs { css, open_tab }
import server/scenarios
import ./account { join_by_form, joined }
import ./main { play }

test "a planner starts weddings, which nobody else sees" with scenarios, test_tabs {
  play(() => {
    tab = open_tab("/")
    join_by_form(tab, "pia")
    expect tab.is_visible("No weddings yet")
    for (couple, date) in [("Ada & Sam", "2027-09-04"), ("Bea & Tom", "2027-06-12")] {
      tab.visit("/")
      tab.click("Plan a wedding")
      tab.type("Couple", couple)
      tab.type("Date", date)
      tab.click("Start planning")
    }

    tab.visit("/")
    expect tab.texts(css(".wedding-card h3")) == ["Bea & Tom", "Ada & Sam"]
    expect joined("mal").send(Server.weddings.mine()).is_empty()
  })
}
