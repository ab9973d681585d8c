import ./notation
import ./rule { Refusal }

fn after(text: Str, change: Change) -> Text { notation.write(changed(notation.read(text), change)) }

expect after("4d6kh3", :pool(0, :count(2))) == "2d6kh2"
expect after("4d6kl3", :pool(0, :count(5))) == "5d6kl3"
expect after("1d20rr<=9", :pool(0, :sides(4))) == "1d4rr<=3"
expect after("1d20 + 1d8 + 1d6", :remove_pool(1)) == "1d20 + 1d6"
expect after("6d100", :add_pool) fails Refusal { .. }
expect after("8d10>=8f<=6", :pool(0, :sides(6))) == "8d6>=6f<=5"
expect after("8d10>=5f<=2dbl", :pool(0, :sides(6))) == "8d6>=5f<=2dbl"
expect after("8d10ro<=3>=8f<=6", :pool(0, :sides(2))) == "8d2ro1>=2f1"
expect after("8d10>=8f<=6dbl", :pool(0, :least_hit(4))) == "8d10>=4f<=3dbl"
expect after("8d10>=4f<=3", :pool(0, :least_hit(9))) == "8d10>=9f<=3"
expect after("8d10!1>=8f1dbl", :pool(0, :least_hit(none))) == "8d10!1"

test "a change to a group fits only a rule that has that group" {
  change = each(Change.remove_pool(1), Change.pool(1, :count(2)))
  expect change.fits(notation.read("1d6 + 1d8")) and not change.fits(notation.read("1d6"))
}
