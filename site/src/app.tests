import test_tabs { open_tab }

with test_tabs

test "a wrong address leads back to the quay" {
  tab = open_tab("/nowhere")
  expect tab.is_visible("There's no such page")
  tab.click("Back to the quay")
  expect tab.is_visible("On the quay")
}
