import ../session
import ../setup { Percent, Side }
import ../wanted
import ../words
import ./answers { Answer, TargetTiesChoice, against, closest_target }

table Difficulty | label: Str | chance: Percent {
  easy           | "Easy"     | 85
  fair           | "Fair"     | 65
  even           | "Even"     | 50
  hard           | "Hard"     | 25
  heroic         | "Heroic"   | 5
}

pub view Finder() {
  live chance = session.saved.wanted

  // What's typed stays in the field, unless it's a chance that Back or Forward has since replaced.
  var typed: Text? = none
  live is_refused = @typed is some(text) and wanted.read(text) is none
  live entry = if @typed is some(text) and (@is_refused or wanted.read(text) == @chance) {
    text
  } else {
    "{@chance}"
  }

  fn enter(text: Str) {
    @typed = Text(text)
    if wanted.read(text) is some(accepted) { session.set_wanted(accepted) }
  }

  fn pick(picked: Percent) {
    @typed = none
    session.set_wanted(picked)
  }

  <div class="settings">
    <div class="wanted">
      "Succeed"
      <span class="input">
        <input
          inputmode="decimal"
          aria-label="Wanted chance"
          aria-invalid={@is_refused}
          aria-describedby="wanted-refusal"
          value={@entry}
          on.change={enter(value)}
        />
        if not @entry.has('%') { "%" }
      </span>
      <input
        type="range"
        aria-label="Wanted chance, in whole percents"
        min="0"
        max="100"
        value={@chance.units / 100}
        on.input={pick(Percent.units(value * 100))}
      />
      <p id="wanted-refusal" class="refusal" role="status">
        if @is_refused {
          "A chance is from 0 to 100, with at most two decimals. "
          "The targets are still for {wanted.write(@chance)}."
        }
      </p>
    </div>
    <div class="segmented" role="group" aria-label="Difficulty">
      for difficulty in Difficulty.all {
        <button aria-pressed={difficulty.chance == @chance} on.click={pick(difficulty.chance)}>
          {difficulty.label}
        </button>
      }
    </div>
    <TargetTiesChoice/>
  </div>
  <div class="pair">
    for side in Side.all { <Suggestion side={side}/> }
  </div>
}

// Shows the closest target between its neighbors, so that it's plain why it was picked.
view Suggestion(side: Side) {
  live best = closest_target(side, session.saved.wanted_chance())
  live chance = against(side, @best).win

  <Answer side={side} figure="Target {words.number(@best)}">
    <ol>
      for target in @best - 1..=@best + 1 {
        <li aria-current={target == @best}>
          <b>{words.number(target)}</b> " {against(side, target).win.percent()}"
        </li>
      }
    </ol>
    if @chance.is_impossible() {
      <p>"That's the closest, but no roll can make it."</p>
    } else if @chance.is_certain() {
      <p>"That's the closest, and no roll can miss it."</p>
    } else {
      <p>"The chance of success is exactly " <b>{@chance.fraction()}</b> "."</p>
    }
  </Answer>
}
