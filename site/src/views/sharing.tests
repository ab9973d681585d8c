import test_tabs { open_tab, role, wait }

with test_tabs

const good_link = "/?old=1d20&house=2d10&target=12&tie=win&wanted=50&foe=1d20&foe_tie=coin"

test "a copied link opens every setting in another browser" {
  tab = open_tab("/")
  tab.type("Old rule notation", "2d6 + 1")
  tab.type("House rule notation", "3d6ro<=2!1kh2 - 1")
  tab.click("Target: one less")
  tab.type("A tie with the target", "fails")
  tab.click("Against a roll")
  tab.type("Opponent notation", "1d12")
  tab.type("A tie", "is rolled again")
  tab.click("Find a target")
  tab.click("Hard")
  tab.click("Copy link")
  copied = tab.copied() else ""
  expect copied.starts_with("http") and tab.is_visible("Link copied. It opens these same rules.")

  friend = open_tab("/?{copied.cut('?').1 else ""}", browser: "friend")
  expect friend.value("Old rule notation") == "2d6 + 1"
  expect friend.value("House rule notation") == "3d6ro<=2!1kh2 - 1"
  expect friend.value(role(:field, "Target")) == "13"
    and friend.value("A tie with the target") == "fails"
  friend.click("Against a roll")
  expect friend.value("Opponent notation") == "1d12" and friend.value("A tie") == "is rolled again"
  friend.click("Find a target")
  expect friend.value("Wanted chance") == "25.00"
}

test "the address follows an edit without moving the page or the focus, and a reload keeps it" {
  tab = open_tab("/")
  tab.resize(390, 500)
  tab.type("House rule notation", "2d8")
  before = tab.bounding_box("House rule notation")
  wait(1s)
  expect tab.is_focused("House rule notation") and tab.bounding_box("House rule notation") == before
  tab.reload()
  expect tab.value("House rule notation") == "2d8"
}

test "a damaged link is reported, and none of it is used" {
  (good, bad) = each(
    ("2d10", "99d10"),
    ("tie=win", "tie=coin"),
    ("=12", "=1200"),
    ("=50", "=500"),
    ("&foe_tie=coin", ""),
    ("old=1d20&", ""),
  )
  expect not open_tab(good_link).is_visible(session.damaged_link)
  tab = open_tab(good_link.replace(good, bad))
  expect tab.is_visible(session.damaged_link) and tab.value("Old rule notation") == "3d6"
}

test "a link is reported if it has some of its parts, but not all" {
  parts = good_link[2..].split('&').list()
  choice = each(0..128)
  var kept: List<Text> = ["utm_source=chat"]
  for at, part in parts {
    if (choice >> at) % 2 == 1 { kept.push(part) }
  }

  tab = open_tab("/?{kept.join("&")}")
  expect parts.size == 7 and tab.is_visible(session.damaged_link) == (0 < choice < 127)
  expect tab.value("House rule notation") == if choice == 127 { "2d10" } else { "4d6ro1kh3" }
}
