// A pool is a handful of dice of one kind. Each die is rerolled if it's low, then gets any extra
// rolls that it earns, and only then are the highest or lowest dice kept. A die scores the sum of
// its faces, or else their hits if the pool counts those.
pub const max_dice = 20
pub const max_sides = 100
pub const max_extra_rolls = 5

pub type Count = u8 where 1 <= it <= max_dice
pub type Sides = u8 where 2 <= it <= max_sides
pub type Face = u8 where 1 <= it <= max_sides
pub type LeastHit = u8 where 2 <= it <= max_sides
pub type ExtraRolls = u8 where it <= max_extra_rolls

pub type Reroll = no | once(up_to: Face) | repeatedly(up_to: Face)
pub type Keep = all | highest(Count) | lowest(Count)

// How a group counts hits. Each face of `least` or more is one, and each face up to `cancels_up_to`
// takes one away.
pub data Hits { least: LeastHit, cancels_up_to: u8 = 0, is_top_doubled: Bool = false }
  where cancels_up_to < least

pub data Pool {
  count: Count,
  sides: Sides,
  reroll: Reroll = :no,
  extra_rolls: ExtraRolls = 0,
  keep: Keep = :all,
  hits: Hits? = none,
  is_subtracted: Bool = false,
}
  where reroll.highest_face() < sides
    and keep.out_of(count) <= count
    and (hits?.least else 0) <= sides

// Returns the highest face that's rerolled, or 0 if none is.
pub fn Reroll.highest_face(self) -> u8 {
  match self {
    :no => 0
    :once(up_to) | :repeatedly(up_to) => up_to
  }
}

pub fn Reroll.at_most(self, limit: Face) -> Reroll {
  match self {
    :no => :no
    :once(up_to) => :once(min(up_to, limit))
    :repeatedly(up_to) => :repeatedly(min(up_to, limit))
  }
}

pub fn Keep.at_most(self, limit: Count) -> Keep {
  match self {
    :all => :all
    :highest(kept) => :highest(min(kept, limit))
    :lowest(kept) => :lowest(min(kept, limit))
  }
}

// Returns how many dice are kept when `count` are rolled.
pub fn Keep.out_of(self, count: Count) -> Count {
  match self {
    :all => count
    :highest(kept) | :lowest(kept) => kept
  }
}

pub fn Pool.kept(self) -> Count { @keep.out_of(@count) }

// Returns the most that one face can score.
pub fn Pool.top_score(self) -> Int {
  if @hits is some(hits) { hits.score(@sides, @sides) } else { @sides }
}

// In both of these, the faces that cancel come down if they must, to stay below the least hit.
pub fn Hits.with_least(self, least: LeastHit) -> Hits {
  Hits { ..self, least, cancels_up_to: min(@cancels_up_to, least - 1) }
}

pub fn Hits.cancelling(self, up_to: u8) -> Hits {
  Hits { ..self, cancels_up_to: min(up_to, @least - 1) }
}

// An extra roll is judged as any other face is, except that it never cancels.
pub fn Hits.score(self, face: Int, sides: Sides, is_extra: Bool = false) -> Int {
  if face <= @cancels_up_to and not is_extra { return -1 }
  if face < @least { return 0 }
  if face == sides and @is_top_doubled { 2 } else { 1 }
}
