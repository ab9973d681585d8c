import ../odds/matching
import ../session
import ../setup { Percent, Side }
import ../words
import ./answers { Answer }
import ./target { TargetTies, against }

table Difficulty | label: Str | chance: Percent {
  easy           | "Easy"     | 85
  fair           | "Fair"     | 65
  even           | "Even"     | 50
  hard           | "Hard"     | 25
  heroic         | "Heroic"   | 5
}

pub view Finder() {
  live wanted = session.setup.wanted

  <div class="settings">
    <div class="wanted">
      "Succeed"
      <span class="input">
        <input
          inputmode="decimal"
          aria-label="Wanted chance"
          value={@wanted}
          on.change={session.set_wanted(value)}
        />
        "%"
      </span>
      <input
        type="range"
        aria-label="Wanted chance, in whole percents"
        min="0"
        max="100"
        value={@wanted.units / 100}
        on.input={session.set_wanted(Percent.units(value * 100))}
      />
    </div>
    <div class="segmented" role="group" aria-label="Difficulty">
      for difficulty in Difficulty.all {
        <button
          aria-pressed={difficulty.chance == @wanted}
          on.click={session.set_wanted(difficulty.chance)}
        >
          {difficulty.label}
        </button>
      }
    </div>
    <TargetTies/>
  </div>
  <div class="pair">
    for side in Side.all { <Suggestion side={side}/> }
  </div>
}

// Shows the closest target between its neighbors, so that it's plain why it was picked.
view Suggestion(side: Side) {
  live best =
    matching.target(session.odds(side), session.setup.target_ties, session.setup.wanted_chance())
  live chance = against(side, @best).win

  <Answer side={side} figure="Target {words.number(@best)}">
    <ol>
      for target in @best - 1..=@best + 1 {
        <li aria-current={target == @best}>
          <b>{words.number(target)}</b> " {against(side, target).win.percent()}"
        </li>
      }
    </ol>
    if @chance.is_impossible() {
      <p>"That's the closest, but no roll can make it."</p>
    } else if @chance.is_certain() {
      <p>"That's the closest, and no roll can miss it."</p>
    } else {
      <p>"The chance of success is exactly " <b>{@chance.fraction()}</b> "."</p>
    }
  </Answer>
}
