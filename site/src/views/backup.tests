import test_tabs { BrowserTab, css, open_tab }

with test_tabs

fn restore_from(tab: BrowserTab, bytes: [u8]) {
  tab.add_file("backup.json", "application/json", bytes)
  tab.click("Restore a backup")
  tab.type(css("input[type=file]"), "backup.json")
}

test "a backup carries a half-done inspection to another device, once that's confirmed" {
  tab = open_tab("/yachts/meltemi/check")
  tab.click("Keel as before")
  tab.click("Quay")
  tab.click("Save a backup")
  saved = tab.downloads()[0].body
  phone = open_tab("/", browser: "phone")
  restore_from(phone, saved)
  phone.click("Cancel")
  expect not phone.is_visible("1 of 27 checked")
  restore_from(phone, saved)
  phone.click("Restore")
  expect phone.is_visible("1 of 27 checked")
}

test "a file that isn't a backup changes nothing" {
  tab = open_tab("/")
  restore_from(tab, `{"yachts": {"meltemi": {"name": "Meltemi"}}}`)
  expect tab.is_visible("That file isn't a Handback backup.")
  expect tab.count(css(".berth")) == 3
}
