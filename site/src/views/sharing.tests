// These tests' browser always copies at once. test/clipboard.py has one that refuses, and one
// that's slow.
import test_tabs { BrowserTab, css, open_tab, role, wait }
import ../helpers { address, most_hits, open_copied_link }

with test_tabs

const good_link = address(old_rule: "1d20", house_rule: "2d10")

test "a copied link opens every setting in another browser" {
  tab = open_tab("/")
  tab.type("Old rule notation", "2d6 + 1")
  tab.type("House rule notation", "3d6ro<=2!1kh2 - 1")
  tab.click("Target: one less")
  tab.type("A tie with the target", "fails")
  tab.click("Against a roll")
  tab.type("Opponent notation", "1d12")
  tab.type("A tie", "is rolled again")
  tab.click("Find a target")
  tab.click("Hard")
  tab.click("Copy link")
  copied = tab.copied() else ""
  expect copied.starts_with("http") and tab.is_visible("Link copied. It opens these same rules.")

  friend = open_copied_link(tab)
  expect friend.value("Old rule notation") == "2d6 + 1"
  expect friend.value("House rule notation") == "3d6ro<=2!1kh2 - 1"
  expect friend.value(role(:field, "Target")) == "13"
    and friend.value("A tie with the target") == "fails"
  friend.click("Against a roll")
  expect friend.value("Opponent notation") == "1d12" and friend.value("A tie") == "is rolled again"
  friend.click("Find a target")
  expect friend.value("Wanted chance") == "25.00"
}

test "the address follows an edit without moving the page or the focus, and a reload keeps it" {
  tab = open_tab("/")
  tab.resize(390, 500)
  tab.type("House rule notation", "2d8")
  before = tab.bounding_box("House rule notation")
  wait(1s)
  expect tab.is_focused("House rule notation") and tab.bounding_box("House rule notation") == before
  tab.reload()
  expect tab.value("House rule notation") == "2d8"
}

test "a damaged link is reported, and none of it is used" {
  (good, bad) = each(
    ("2d10", "99d10"),
    ("tie=win", "tie=coin"),
    ("=14", "=1400"),
    ("=65.00", "=500"),
    ("&foe_tie=draw", ""),
    ("old=1d20&", ""),
  )
  expect not open_tab(good_link).is_visible(session.damaged_link)
  tab = open_tab(good_link.replace(good, bad))
  expect tab.is_visible(session.damaged_link) and tab.value("Old rule notation") == "3d6"
}

test "a link is reported if it has some of its parts, but not all" {
  parts = good_link[2..].split('&').list()
  choice = each(0..128)
  var kept: List<Text> = ["utm_source=chat"]
  for at, part in parts {
    if (choice >> at) % 2 == 1 { kept.push(part) }
  }

  tab = open_tab("/?{kept.join("&")}")
  expect parts.size == 7 and tab.is_visible(session.damaged_link) == (0 < choice < 127)
  expect tab.value("House rule notation") == if choice == 127 { "2d10" } else { "4d6ro1kh3" }
}

const flanking_text = """
  Old rule: 1d20 + 5
  House rule: 2d20kh1 + 5
  A tie with the target succeeds.
  Target 14: old 60%, house 84%
  Target 15: old 55%, house 80%
  Target 16: old 50%, house 75%
  Target 17: old 45%, house 70%
  Target 18: old 40%, house 64%
  https://page.test/?old=1d20%2B5&house=2d20kh1%2B5&target=16&tie=win&wanted=65.00&foe=1d20%2B5&foe_tie=draw
  """

fn open_flanking() -> BrowserTab {
  tab = open_tab("/")
  tab.click("Examples")
  tab.click("Flanking gives advantage")
  tab
}

fn copy_lines(tab: BrowserTab) -> List<Text> {
  tab.click("Copy for chat")
  text = tab.copied() else ""
  text.lines().map(line => Text(line))
}

test "the text for the chat ends in the link that Copy link gives, which opens that setup" {
  tab = open_flanking()
  link = copy_lines(tab)[8]
  expect tab.copied() == flanking_text
  expect tab.is_visible("Text copied for the chat.")
  expect tab.count(role(:dialog)) == 0
  tab.click("Copy link")
  expect tab.copied() == link

  friend = open_copied_link(tab)
  expect friend.value("Old rule notation") == "1d20 + 5"
  expect friend.value("House rule notation") == "2d20kh1 + 5"
  expect friend.value(role(:field, "Target")) == "16"
}

test "the text has a whole link, even if the address has none or a damaged one" {
  expect copy_lines(open_tab(each("/", "/?old=1d20")))[8] == "https://page.test{address()}"
}

test "the text follows the rule for ties" {
  tab = open_flanking()
  tab.type("A tie with the target", "fails")
  lines = copy_lines(tab)
  expect lines[2..4] == ["A tie with the target fails.", "Target 14: old 55%, house 80%"]
  expect lines[8].contains("&tie=lose&")
}

test "the text is for what was just typed, and is rounded from the exact chance" {
  tab = open_tab("/")
  tab.type("Old rule notation", "2D12")
  tab.type("House rule notation", "3d12kh2")
  tab.type(role(:field, "Target"), "17")
  lines = copy_lines(tab)
  expect lines[..2] == ["Old rule: 2d12", "House rule: 3d12kh2"]
  expect lines[5] == "Target 17: old 25%, house 48%"
  expect lines[8].contains("?old=2d12&house=3d12kh2&target=17&")
  expect tab.texts(css(".answer strong")) == ["25.00%", "48.50%"]
}

test "notation that's refused stays in its field, and the text is for the rule that the odds are for" {
  tab = open_flanking()
  tab.type("House rule notation", "2d20kh1 + 5x")
  tab.click("Copy for chat")
  expect tab.copied() == flanking_text
  expect tab.value("House rule notation") == "2d20kh1 + 5x" and tab.count(css(".problem")) == 1
}

test "copying changes no answer, and leaves Undo, Back and Forward as they were" {
  tab = open_flanking()
  (link, shown) = (tab.address(), tab.texts(css("main")))

  // That's more notices than the page shows at once.
  for _ in 0..4 { tab.press_in("Copy for chat", "enter") }
  expect tab.address() == link and tab.texts(css("main")) == shown
  is_undone = each(true, false)
  if is_undone { tab.click("Undo") } else { tab.back() }
  expect copy_lines(tab)[..2] == ["Old rule: 3d6", "House rule: 4d6ro1kh3"]

  if is_undone { tab.back() } else { tab.forward() }
  expect tab.address() == link and tab.texts(css("main")) == shown
}

test "the button fits a phone, and copies the rarest chances of the largest rules" {
  set_time_limit(120s)
  tab = open_tab(address(old_rule: "6d100+98", house_rule: most_hits, target: 699))
  tab.resize(320, 568)
  expect copy_lines(tab)[4..7] == [
    "Target 698: old <1%, house <1%",
    "Target 699: old 0%, house <1%",
    "Target 700: old 0%, house 0%",
  ]
  box = tab.bounding_box("Copy for chat")
  expect box.x >= 0.0 and box.x + box.width <= 320.0 and not tab.overflows_horizontally(css("html"))
}
