// Reads and writes a rule as players do, as in "4d6ro1kh3 + 2" or "8d10>=7f1".
import ./pool {
  Count, ExtraRolls, Face, Hits, Keep, LeastHit, Pool, Reroll, Sides, max_dice, max_extra_rolls,
  max_sides,
}
import ./rule { Refusal, Rule, checked_bonus }

pub fn write(rule: Rule) -> Text {
  var text = ""
  for at, pool in rule.pools {
    if at > 0 {
      text += if pool.is_subtracted { " - " } else { " + " }
    }

    if at == 0 and pool.is_subtracted { text += "-" }
    text += write_pool(pool)
  }

  if rule.bonus > 0 { text += " + {rule.bonus}" }
  if rule.bonus < 0 { text += " - {-rule.bonus}" }
  text
}

fn write_pool(pool: Pool) -> Text {
  reroll = match pool.reroll {
    :no => ""
    :once(up_to) => "ro{write_faces(up_to)}"
    :repeatedly(up_to) => "rr{write_faces(up_to)}"
  }

  extra_rolls = if pool.extra_rolls > 0 { "!{pool.extra_rolls}" } else { "" }
  keep = match pool.keep {
    :all => ""
    :highest(kept) => "kh{kept}"
    :lowest(kept) => "kl{kept}"
  }

  hits = pool.hits.map(write_hits) else ""
  "{pool.count}d{pool.sides}{reroll}{extra_rolls}{keep}{hits}"
}

fn write_hits(hits: Hits) -> Text {
  cancels = if hits.cancels_up_to > 0 { "f{write_faces(hits.cancels_up_to)}" } else { "" }
  doubles = if hits.is_top_doubled { "dbl" } else { "" }
  ">={hits.least}{cancels}{doubles}"
}

fn write_faces(up_to: Face) -> Text {
  if up_to == 1 { "1" } else { "<={up_to}" }
}

pub fn read(text: Str) -> Rule fails Refusal {
  plain = text.lower_ascii().replace("−", "-").replace("≤", "<=").replace("≥", ">=")
  var reader = Reader { rest: plain.trim() }, pools = List<Pool>(), bonus = 0, is_first = true
  while not reader.rest.is_empty() {
    is_subtracted = reader.accept("-")
    if not (is_subtracted or reader.accept("+") or is_first) { fail reader.confusion() }
    is_first = false

    number = reader.number()
    if reader.accept("d") {
      pools.push(reader.pool(number else 1, is_subtracted))
    } else {
      amount = checked_bonus(number else fail reader.confusion())
      bonus += if is_subtracted { -amount } else { amount }
    }
  }

  Rule(pools, bonus)
}

type Reader { rest: Str }

fn Reader.accept(edit self, word: Str) -> Bool {
  @rest = (@rest.strip_prefix(word) else return false).trim()
  true
}

// A number that's too long for an Int is over every limit, so it's read as the largest one.
fn Reader.number(edit self) -> Int? {
  end = @rest.bytes.find_where(byte => not byte.is_digit()) else @rest.size
  if end == 0 { return none }
  number = @rest[..end].to_int() else Int.max_value()
  @rest = @rest[end..].trim()
  number
}

fn Reader.confusion(self) -> Refusal {
  if @rest.is_empty() { return Refusal { reason: "That needs a number at the end." } }
  if @rest.starts_with(">=") {
    return Refusal { reason: "Put >= after the dice that it counts, as in 8d10>=7 + 2." }
  }

  Refusal {
    reason: "“{@rest.first_bytes(20)}” isn't dice notation. Try something like 4d6kh3 + 2.",
  }
}

// Reads what follows the "d". The options can come in any order, but each only once.
fn Reader.pool(edit self, number: Int, is_subtracted: Bool) -> Pool {
  count = Count.of(number)
    else fail Refusal { reason: "A group can have from 1 to {max_dice} dice." }
  sides = @sides()
  var reroll = Reroll.no, extra_rolls: ExtraRolls = 0, keep = Keep.all
  var counting = Counting {}
  loop {
    if reroll is :no and @accept("ro") {
      reroll = :once(@rerolled_faces(sides))
    } else if reroll is :no and @accept("rr") {
      reroll = :repeatedly(@rerolled_faces(sides))
    } else if extra_rolls == 0 and @accept("!") {
      extra_rolls = @extra_rolls()
    } else if keep is :all and @accept("kl") {
      keep = :lowest(@kept(count))
    } else if keep is :all and (@accept("kh") or @accept("k")) {
      keep = :highest(@kept(count))
    } else if not @counting_option(edit counting, sides) {
      return Pool { count, sides, reroll, extra_rolls, keep, hits: counting.hits(), is_subtracted }
    }
  }
}

fn Reader.sides(edit self) -> Sides {
  if @accept("%") { return 100 }
  number = @number() else fail @confusion()
  Sides.of(number) else fail Refusal { reason: "A die can have from 2 to {max_sides} sides." }
}

// Other tools read "ro2" or "f2" as only the twos, so a plain 2 isn't taken for "<=2".
fn Reader.low_faces(edit self) -> Int? {
  if @accept("<=") { return @number() else fail @confusion() }
  if @number() == 1 { 1 } else { none }
}

fn Reader.rerolled_faces(edit self, sides: Sides) -> Face {
  up_to = @low_faces()
    else fail Refusal { reason: "Say which faces to reroll, as in ro1 or ro<=2." }
  if not (1 <= up_to < sides) {
    fail Refusal { reason: "Rerolls start at 1, and have to leave the top face alone." }
  }

  Face(up_to)
}

fn Reader.extra_rolls(edit self) -> ExtraRolls {
  if @number() is some(limit) and 1 <= limit <= max_extra_rolls { return ExtraRolls(limit) }
  fail Refusal { reason: "Extra rolls need a limit, from !1 to !{max_extra_rolls}." }
}

fn Reader.kept(edit self, count: Count) -> Count {
  kept = @number() else 1
  if 1 <= kept <= count { return Count(kept) }
  fail Refusal { reason: "Keep at least one die, and no more than the {count} you roll." }
}

// A group's options for counting hits. They come in any order, so they're checked together at the
// end.
type Counting { least: LeastHit? = none, cancels_up_to: Int? = none, is_top_doubled: Bool = false }

// Returns false if what comes next isn't one of those options.
fn Reader.counting_option(edit self, edit counting: Counting, sides: Sides) -> Bool {
  if @accept(">=") {
    if counting.least is not none { fail repeated(">=") }
    counting.least = @least_hit(sides)
  } else if @accept(">") {
    fail Refusal { reason: "Other tools read > in two ways. Use >= and the least face that hits." }
  } else if @accept("dbl") {
    if counting.is_top_doubled { fail repeated("dbl") }
    counting.is_top_doubled = true
  } else if not @is_at_word() and @accept("f") {
    if counting.cancels_up_to is not none { fail repeated("f") }
    counting.cancels_up_to = @low_faces()
      else fail Refusal { reason: "Say which faces cancel a hit, as in f1 or f<=2." }
  } else {
    return false
  }

  true
}

// The "f" of "2d6 fire" has nothing to do with hits.
fn Reader.is_at_word(self) -> Bool { @rest.bytes.get(1) is some('a'..='z') }

fn repeated(option: Str) -> Refusal {
  Refusal { reason: "A group can have {option} only once, so take one out." }
}

fn Reader.least_hit(edit self, sides: Sides) -> LeastHit {
  if @number() is some(least) and 2 <= least <= sides { return LeastHit(least) }
  fail Refusal { reason: "After >=, give the least face that hits, from 2 to {sides}." }
}

fn Counting.hits(self) -> Hits? {
  least = @least else {
    if @cancels_up_to is none and not @is_top_doubled { return none }
    fail Refusal { reason: "To use f or dbl, add >= and the least face that hits to that group." }
  }

  if @cancels_up_to is some(up_to) and not (1 <= up_to < least) {
    fail Refusal {
      reason: "Faces that cancel start at 1, and have to stay below {least}, the least hit.",
    }
  }

  Hits { least, cancels_up_to: u8(@cancels_up_to else 0), is_top_doubled: @is_top_doubled }
}
