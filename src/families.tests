import test_tabs { open_tab }
import server/scenarios { stored_rows }
import ./account { join_by_form }
import ./main { play }

test "a newcomer creates an account and starts a family" with scenarios, test_tabs {
  play(() => {
    tab = open_tab("/")
    join_by_form(tab, "Maya")
    tab.type("What do you call your father?", "Papa")
    tab.click("Start our family")
    expect stored_rows().count(row => row.value.contains("Papa")) == 1
  })
}
