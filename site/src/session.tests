import test_tabs { BrowserTab, css, open_tab, role, wait }
import ./examples { Example }

with test_tabs

// These are in the order that the address has them.
type Part = old_rule | house_rule | target | target_ties | wanted | opponent | opposed_ties

type Move = change(Part) | pick(Example) | copy_old_rule | undo | look_away | reload

type Moves = List<Move> where it.size <= 8

// The question that has this part's field, and that field's label.
table field_of(part: Part) -> (Str, Str) {
  :old_rule     => ("Against a roll", "Old rule notation")
  :house_rule   => ("Against a roll", "House rule notation")
  :opponent     => ("Against a roll", "Opponent notation")
  :opposed_ties => ("Against a roll", "A tie")
  :target       => ("Against a target", "Target")
  :target_ties  => ("Against a target", "A tie with the target")
  :wanted       => ("Find a target", "Wanted chance")
}

fn open_page() -> BrowserTab { open_tab("/{link.write(Setup {})}") }

// Each part as it is in the address, and then the two rules as they're shown.
fn snapshot(tab: BrowserTab) -> List<Text> {
  address = tab.address()
  parts = address.split('&').list().map(part => Text(part))
  parts + [tab.value("Old rule notation"), tab.value("House rule notation")]
}

// Gives a part a value that it doesn't have. `number` is different each time.
fn change(tab: BrowserTab, part: Part, number: Int) {
  (question, label) = field_of(part)
  tab.press_in(question, "enter")
  target = role(:field, label)
  was = tab.value(target)
  tab.type(target, match part {
    :old_rule | :house_rule | :opponent => "1d4 + {number}"
    :target => "{30 + number}"
    :wanted => "{30 + number}.00"
    :target_ties => if was == "fails" { "succeeds" } else { "fails" }
    :opposed_ties => if was == "is rolled again" { "stands as a draw" } else { "is rolled again" }
  })

  tab.press("tab")
}

fn make(tab: BrowserTab, move: Move, number: Int) {
  match move {
    :change(part) => change(tab, part, number)
    :pick(example) => {
      tab.press_in("Examples", "enter")
      tab.press_in(example.title, "enter")
    }
    :copy_old_rule => if tab.is_enabled("Copy the old rule") {
      tab.press_in("Copy the old rule", "enter")
    }
    :undo => if tab.is_visible("Undo") {
      tab.press("f8")
      tab.press("enter")
    }
    :look_away => wait(1m)
    :reload => tab.reload()
  }
}

test "Back returns to each setup that a button replaced, and Forward to the last" (moves: Moves) {
  set_time_limit(120s)
  tab = open_page()
  var replaced = List<List<Text>>(), now = snapshot(tab)
  for at, move in moves {
    make(tab, move, at + 1)
    before = replace(edit now, snapshot(tab))
    if now != before and move is not :change(_) { replaced.push(before) }
  }

  for earlier in reverse replaced {
    tab.back()
    expect snapshot(tab) == earlier
  }

  for _ in replaced { tab.forward() }
  expect snapshot(tab) == now
}

test "Undo puts back what its button replaced, and leaves all else as she last set it" {
  (button, parts): (Move, List<Part>) = each(
    (:copy_old_rule, [:house_rule]),
    (:pick(:flanking), [:old_rule, :house_rule, :target, :opponent]),
  )
  tab = open_page()
  before = snapshot(tab)
  make(tab, button, 1)
  change(tab, Part.all[each(0..7)], 2)
  edited = snapshot(tab)
  make(tab, :undo, 3)
  after = snapshot(tab)
  for at, part in Part.all {
    expect after[at] == if parts.has(part) { before[at] } else { edited[at] }
  }
}
