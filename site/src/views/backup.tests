import test_tabs { css, open_tab }
import ./helpers {
  backup_before_corrections, backup_before_follow_ups, backup_before_price_limit,
  backup_before_taking_back, choose_backup, figures_and_deposit, finish_check, rename,
  restore_backup, sign_handback, sign_out, toms_review,
}

with test_tabs

test "a backup carries a half-done inspection to another device, once that's confirmed" {
  tab = open_tab("/yachts/meltemi/check")
  tab.click("Keel as before")
  tab.click("Quay")
  tab.click("Save a backup")
  saved = tab.downloads()[0].body
  phone = open_tab("/", browser: "phone")
  choose_backup(phone, saved)
  phone.click("Cancel")
  expect not phone.is_visible("1 of 27 checked")
  restore_backup(phone, saved)
  expect phone.is_visible("1 of 27 checked")
}

test "a file that isn't a backup changes nothing" {
  tab = open_tab("/")
  choose_backup(tab, `{"yachts": {"meltemi": {"name": "Meltemi"}}}`)
  expect tab.is_visible("That file isn't a Handback backup, or it has been altered.")
  expect tab.count(css(".berth")) == 3
}

// Kalypso's crew is disputing 640 × 72% for her port quarter.
test "a backup with one altered yacht restores none of them" {
  tab = open_tab("/yachts/meltemi/check")
  tab.click("Keel as before")
  tab.click("Quay")
  tab.click("Save a backup")
  saved = tab.downloads()[0].body
  altered = each(
    saved.replace(`"cost":640.00`, `"cost":90000000000000.00`),
    saved.replace(`"subject":{"part":"port_quarter"}`, `"subject":{"part":"keel"}`),
  )
  expect altered != saved
  phone = open_tab("/", browser: "phone")
  choose_backup(phone, altered)
  expect phone.is_visible("That file isn't a Handback backup, or it has been altered.")
  expect phone.is_visible("€460.80 is held in dispute with Claire Dubois")
  expect not phone.is_visible("1 of 27 checked")
}

test "a yacht that was altered in the browser's storage is set aside, and a backup brings her back" {
  tab = open_tab("/")
  tab.click("Save a backup")
  backup = tab.downloads()[0].body
  stored = tab.stored_file("yachts/kalypso") else panic("she was saved")
  tab.store_file("yachts/kalypso", stored.body.replace(`{"handback":0}`, `{"handback":7}`))
  tab.reload()
  expect tab.is_visible("1 saved yacht couldn't be read.") and tab.count(css(".berth")) == 2
  restore_backup(tab, backup)
  expect not tab.is_visible("1 saved yacht couldn't be read.") and tab.count(css(".berth")) == 3
}

test "a backup is refused if an id isn't one that the page would make" {
  tab = open_tab("/")
  tab.click("Save a backup")
  id = each("", ".", "..", "../x", "a/b?c#d", "%2e", " ")
  choose_backup(tab, tab.downloads()[0].body.replace(`"kalypso":`, "\"{id}\":"))
  expect tab.is_visible("That file isn't a Handback backup, or it has been altered.")
  expect tab.count(css(".berth")) == 3
}

test "a yacht that the base added is restored under her own id" {
  tab = open_tab("/")
  tab.click("Add a yacht")
  tab.type("Name", "Argo")
  tab.type("Launched on", "2024-04-01")
  tab.click("Save")
  address = tab.address()
  tab.click("Quay")
  tab.click("Save a backup")
  phone = open_tab("/", browser: "phone")
  restore_backup(phone, tab.downloads()[0].body)
  phone.visit(address)
  expect phone.texts(css("h1")) == ["Argo"]
}

test "an earlier release's yachts open with their amounts, from a backup or from storage" {
  tab = open_tab("/")
  if each(true, false) {
    restore_backup(tab, backup_before_corrections)
    expect tab.is_visible("Restored 2 yachts.")
  } else {
    for id in ["meltemi", "kalypso"] {
      tab.store_file(
        "yachts/{id}",
        json.parse(backup_before_corrections).at("yachts").at(id).json(),
      )
    }
  }

  tab.visit("/yachts/kalypso/statements/1")
  expect figures_and_deposit(tab) == ["€92.00", "€460.80", "€1,447.20", "€2,000.00"]
  tab.visit("/yachts/meltemi/statements/1")
  expect figures_and_deposit(tab) == ["€162.00", "€0.00", "€2,838.00", "€3,000.00"]
  tab.visit(toms_review)
  expect figures_and_deposit(tab) == ["€0.00", "€0.00", "€3,000.00", "€3,000.00"]
}

test "a statement keeps the name and model that it was signed under, even from an old backup" {
  tab = open_tab("/")
  restore_backup(tab, backup_before_corrections)
  rename(tab, "kalypso", "Nausikaa", "Sun Odyssey 410")
  sign_out(tab, "kalypso")
  finish_check(tab, "kalypso")
  expect tab.has_text(css(".paper header"), "Nausikaa Sun Odyssey 410")
  sign_handback(tab)
  if each(false, true) { rename(tab, "kalypso", "Kirke", "Sun Odyssey 440") }
  tab.visit("/yachts/kalypso/statements/1")
  expect tab.texts(css(".paper header p"))
    == ["Kalypso Sun Odyssey 380 Claire Dubois, 22 Feb 2027 to 1 Mar 2027"]
  expect tab.texts(css("h1")) == ["Kalypso"]
    and tab.title() == "Kalypso's statement for Claire Dubois"
  expect figures_and_deposit(tab) == ["€92.00", "€460.80", "€1,447.20", "€2,000.00"]
  tab.visit("/yachts/kalypso/statements/2")
  expect tab.has_text(css(".paper header"), "Nausikaa Sun Odyssey 410")
}

test "a backup from before follow-ups opens with every amount as it was" {
  tab = open_tab("/")
  restore_backup(tab, backup_before_follow_ups)
  expect tab.is_visible("Restored 2 yachts.")
  tab.visit("/yachts/kalypso/statements/1")
  expect figures_and_deposit(tab) == ["€92.00", "€460.80", "€1,447.20", "€2,000.00"]
  tab.visit("/yachts/meltemi/statements/2")
  expect figures_and_deposit(tab) == ["€100.00", "€0.00", "€2,900.00", "€3,000.00"]
}

test "a backup from before repairs could be taken back opens with its repair and its amounts" {
  tab = open_tab("/")
  if each(true, false) {
    restore_backup(tab, backup_before_taking_back)
  } else {
    tab.store_file(
      "yachts/kalypso",
      json.parse(backup_before_taking_back).at("yachts").at("kalypso").json(),
    )
  }

  tab.visit("/yachts/kalypso")
  expect tab.texts(css(".job > strong")) == ["Boathook: 0 of 1"]
  tab.visit("/yachts/kalypso/statements/1")
  expect figures_and_deposit(tab) == ["€92.00", "€460.80", "€1,447.20", "€2,000.00"]
}

test "a fuel price of €1,689.00, and a charge beside a locked cabin, open as they were signed" {
  tab = open_tab("/")
  if each(true, false) {
    restore_backup(tab, backup_before_price_limit)
  } else {
    for id in ["meltemi", "kalypso"] {
      tab.store_file(
        "yachts/{id}",
        json.parse(backup_before_price_limit).at("yachts").at(id).json(),
      )
    }
  }

  tab.visit("/yachts/kalypso/statements/2")
  expect figures_and_deposit(tab) == ["€2,000.00", "€0.00", "€0.00", "€2,000.00"]
  expect tab.has_text(css(".charges"), "16 litres × €1,689.00.")
  tab.visit("/yachts/meltemi/statements/2")
  expect figures_and_deposit(tab) == ["€130.50", "€0.00", "€2,869.50", "€3,000.00"]
}
