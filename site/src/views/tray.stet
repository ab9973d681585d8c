import icons { Icon }
import ../rules/rule { Rule }
import ../rules/throw { Die }
import ../session
import ../setup { Side }
import ../words

// Shows one throw under each rule. Only the seed is kept, so the dice always fit the current rules.
pub view Tray() {
  var seed = new_seed()

  <section class="tray" aria-label="A sample throw">
    <header>
      <h2>"A sample throw"</h2>
      <button class="small" on.click={@seed = new_seed()}>
        <Icon name={icons.dices}/>"Throw again"
      </button>
    </header>
    for side in Side.all {
      <Throw key={@seed} side={side} rule={session.shown_rule(side)} seed={@seed + u64(Int(side))}/>
    }
  </section>
}

fn new_seed() -> u64 { u64(Random.below(1_000_000_000)) }

view Throw(side: Side, rule: Rule, seed: u64) {
  live dice = throw.dice(rule, seed)

  <div class="throw {side.name}" role="group" aria-label="{side.title}'s throw">
    <ul>
      for at, die in @dice key at {
        if die.hits is none { <DieFace die={die}/> } else { <CountedDie die={die}/> }
      }
      if rule.bonus != 0 { <li class="bonus">{words.signed(rule.bonus)}</li> }
    </ul>
    <output>{words.number(throw.total(rule, @dice))}</output>
  </div>
}

view DieFace(die: Die) {
  sum = die.faces.sum()

  <li class.dropped={not die.is_kept}>
    <b data-sides={die.sides}>
      {words.number(if die.is_subtracted { -sum } else { sum })}
    </b>
    if die.rerolled is some(face) { <small>"was {face}"</small> }
    if die.faces.size > 1 { <small>{die.faces.map(face => "{face}").join("+")}</small> }
    if not die.is_kept { <span class="sr-only">"not kept"</span> }
  </li>
}

table Mark | label: Str {
  cancel   | "cancels"
  miss     | "miss"
  hit      | "hit"
  double   | "2 hits"
}

table mark_for(score: Int) -> Mark {
  -1   => :cancel
  0    => :miss
  1    => :hit
  else => :double
}

// Its faces aren't added together, so each is shown by itself, with what it counts for.
view CountedDie(die: Die) {
  <li class="counted" class.dropped={not die.is_kept}>
    <div>
      for at, score in die.scores() key at {
        mark = mark_for(score)
        <span class={if die.is_kept { mark.name } else { "" }}>
          <b data-sides={die.sides}>{die.faces[at]}</b>
          if die.is_kept { <small>{mark.label}</small> }
        </span>
      }
    </div>
    if not die.is_kept {
      <small>"not kept"</small>
    } else if die.is_subtracted {
      <small>"subtracted"</small>
    }
    if die.rerolled is some(face) { <small>"was {face}"</small> }
  </li>
}
