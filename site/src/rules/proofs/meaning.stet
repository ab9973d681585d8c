// Why asking for a higher face never scores more, however the dice fall.
part of meaning

// Whether two pools count hits, and differ only in that `harder` may ask for a higher face.
pub spec fn asks_no_less(harder: Pool, easier: Pool) -> Bool {
  (harder.count, harder.sides, harder.reroll, harder.extra_rolls, harder.keep)
      == (easier.count, easier.sides, easier.reroll, easier.extra_rolls, easier.keep)
    and harder.hits is some(high)
    and easier.hits is some(low)
    and is_no_easier(high, low)
}

spec fn is_no_easier(harder: Hits, easier: Hits) -> Bool {
  harder.least >= easier.least
    and harder.cancels_up_to == easier.cancels_up_to
    and harder.is_top_doubled == easier.is_top_doubled
}

pub proof fn a_harder_pool_scores_no_more(harder: Pool, easier: Pool) {
  require asks_no_less(harder, easier)
  claim comparing.is_never_higher(of_pool(harder).results, of_pool(easier).results)

  if harder.hits is some(high) and easier.hits is some(low) {
    a_harder_die_scores_no_more(
      after_reroll(easier),
      easier.sides,
      high,
      low,
      false,
      easier.extra_rolls,
    )
  }

  spec from = if easier.keep is :highest(kept) { easier.count - kept } else { 0 }
  spec to = if easier.keep is :lowest(kept) { kept } else { easier.count }
  comparing.kept_dice(
    of_die(harder).results,
    of_die(easier).results,
    [],
    [],
    easier.count,
    from,
    to,
  )
}

proof fn a_harder_die_scores_no_more(
  die: Rolls,
  sides: Int,
  harder: Hits,
  easier: Hits,
  is_extra: Bool,
  left: Int,
) {
  require is_no_easier(harder, easier)
  decreases left
  claim comparing.is_never_higher(
    judged(die, sides, harder, is_extra, left).results,
    judged(die, sides, easier, is_extra, left).results,
  )

  spec plain = faces(1, sides)
  spec fewer = if left <= 0 { rolls.only(0) } else { judged(plain, sides, harder, true, left - 1) }
  spec more = if left <= 0 { rolls.only(0) } else { judged(plain, sides, easier, true, left - 1) }
  if left > 0 {
    a_harder_die_scores_no_more(plain, sides, harder, easier, true, left - 1)
  }

  comparing.by_parts(
    die.results,
    die.results,
    face => scores_with(face, sides, harder, is_extra, fewer),
    face => scores_with(face, sides, easier, is_extra, more),
  )
}
