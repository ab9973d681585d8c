import icons { Icon }
import ../rules/editing { PoolChange }
import ../rules/pool {
  Count, ExtraRolls, Face, Hits, Keep, LeastHit, Pool, Reroll, Sides, max_dice, max_extra_rolls,
}
import ../words
import ./controls { Choice }

const usual_dice: List<Sides> = [2, 3, 4, 6, 8, 10, 12, 20, 100]

// `name` tells this pool's controls from the others' for a screen reader.
pub view PoolFields(name: Str, pool: Pool, is_alone: Bool, on.change: PoolChange, on.remove) {
  <div class="fields pool">
    <span>"Roll"</span>
    <div>
      if not is_alone or pool.is_subtracted {
        <Choice
          label="{name} sign"
          options={signs()}
          selected={pool.is_subtracted}
          on.pick={on.change(:subtracted(value))}
        />
      }
      <Choice
        label="{name} dice"
        options={counts()}
        selected={pool.count}
        on.pick={on.change(:count(value))}
      />
      <Choice
        label="{name} sides"
        options={dice(pool)}
        selected={pool.sides}
        on.pick={on.change(:sides(value))}
      />
      if not is_alone {
        <button class="ghost icon small" aria-label="Remove {name}" on.click={on.remove()}>
          <Icon name={icons.x}/>
        </button>
      }
    </div>
    <span>"Reroll"</span>
    <div>
      <Choice
        label="{name} rerolls"
        options={low_faces(pool)}
        selected={pool.reroll}
        on.pick={on.change(:reroll(value))}
      />
      if pool.reroll is :once(up_to) | :repeatedly(up_to) {
        <Choice
          label="{name} rerolls how often"
          options={how_often(up_to)}
          selected={pool.reroll}
          on.pick={on.change(:reroll(value))}
        />
      }
    </div>
    <span>"Top face"</span>
    <Choice
      label="{name} top face"
      options={extra_rolls()}
      selected={pool.extra_rolls}
      on.pick={on.change(:extra_rolls(value))}
    />
    <span>"Keep"</span>
    <Choice
      label="{name} keeps"
      options={keeps(pool)}
      selected={pool.keep}
      on.pick={on.change(:keep(value))}
    />
    <span>"Count"</span>
    <Choice
      label="{name} counts"
      options={least_hits(pool)}
      selected={pool.hits?.least}
      on.pick={on.change(:least_hit(value))}
    />
    if pool.hits is some(hits) {
      <span>"Cancel"</span>
      <Choice
        label="{name} cancels"
        options={cancelling_faces(hits)}
        selected={hits.cancels_up_to}
        on.pick={on.change(:cancels_up_to(value))}
      />
      <span>"Double"</span>
      <Choice
        label="{name} doubles"
        options={doubled_faces(pool)}
        selected={hits.is_top_doubled}
        on.pick={on.change(:top_doubled(value))}
      />
    }
  </div>
}

fn signs() -> List<(Bool, Text)> { [(false, "+"), (true, "−")] }

fn counts() -> List<(Count, Text)> { List.filled_by(max_dice, at => (Count(at + 1), "{at + 1}")) }

// An unusual die can be typed in the notation, and is then offered too.
fn dice(pool: Pool) -> List<(Sides, Text)> {
  offered = usual_dice.filter(sides => sides != pool.sides) + [pool.sides]
  offered.sorted().map(sides => (sides, "d{sides}"))
}

fn low_faces(pool: Pool) -> List<(Reroll, Text)> {
  var options: List<(Reroll, Text)> = [(:no, "nothing")]
  for face in 1..pool.sides {
    reroll: Reroll = if pool.reroll is :repeatedly(_) { :repeatedly(face) } else { :once(face) }
    options.push((reroll, words.faces_up_to(face)))
  }

  options
}

fn how_often(up_to: Face) -> List<(Reroll, Text)> {
  [(:once(up_to), "once"), (:repeatedly(up_to), "every time")]
}

fn extra_rolls() -> List<(ExtraRolls, Text)> {
  var options: List<(ExtraRolls, Text)> = [(0, "earns nothing"), (1, "earns 1 extra roll")]
  for limit in 2..=max_extra_rolls {
    options.push((ExtraRolls(limit), "earns up to {limit} extra rolls"))
  }

  options
}

fn keeps(pool: Pool) -> List<(Keep, Text)> {
  var options: List<(Keep, Text)> = [(:all, "every die")]
  for kept in 1..=pool.count { options.push((:highest(kept), "the highest {kept}")) }
  for kept in 1..=pool.count { options.push((:lowest(kept), "the lowest {kept}")) }
  options
}

fn least_hits(pool: Pool) -> List<(LeastHit?, Text)> {
  var options: List<(LeastHit?, Text)> = [(none, "the sum of the faces")]
  for face in 2..=pool.sides {
    options.push((LeastHit(face), "hits on {words.face_or_more(face, pool.sides)}"))
  }

  options
}

fn cancelling_faces(hits: Hits) -> List<(u8, Text)> {
  var options: List<(u8, Text)> = [(0, "nothing")]
  for face in 1..hits.least { options.push((face, "a hit on {words.faces_up_to(face)}")) }
  options
}

fn doubled_faces(pool: Pool) -> List<(Bool, Text)> {
  [(false, "nothing"), (true, "the hit on {pool.sides}s")]
}
