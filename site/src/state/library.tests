import test_tabs { BrowserTab, css, open_tab }

with test_tabs

fn delete_contract(tab: BrowserTab, number: Int) {
  tab.click("Contract {number}")
  tab.click("Delete")
}

test "a tab that couldn't save doesn't erase what another has saved since" {
  (first, second) = (open_tab("/"), open_tab("/"))
  first.set_storage_full(true)
  first.press_in("Tagblatt", "right")
  first.set_storage_full(false)
  delete_contract(second, 8)
  first.press_in("Tagblatt", "right")
  second.reload()
  expect second.count(css(".label")) == 9
}
