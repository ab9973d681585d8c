import icons { Icon }
import ../odds/chance { Chance }
import ../session
import ../setup { Side, max_target }
import ../words
import ./answers { Answer, EquivalentBonus, Meter, TargetTiesChoice, against, closest_target }
import ./controls { Stepper }
import ./sharing { CopyForChat }

pub view AgainstTarget() {
  target = session.saved.target

  <div class="settings">
    <div>
      "Target"
      <Stepper
        label="Target"
        number={target}
        limit={max_target}
        on.change={session.set_target(value)}
      />
    </div>
    <TargetTiesChoice/>
    <CopyForChat/>
  </div>
  <div class="pair">
    for side in Side.all {
      outcome = against(side, target)
      <Answer side={side} figure={outcome.win.percent()}>
        <Meter outcome={outcome}/>
        <p>"The chance of success is exactly " <b>{outcome.win.fraction()}</b> "."</p>
      </Answer>
    }
  </div>
  <div class="findings">
    <EquivalentBonus
      old_odds={session.old_odds}
      mark={target}
      ties={session.saved.target_ties.in_contest}
      house_chance={against(:house_rule, target).win}
    />
    <SameDifficulty old_chance={against(:old_rule, target).win}/>
  </div>
}

view SameDifficulty(old_chance: Chance) {
  live target = closest_target(:house_rule, old_chance)
  live chance = against(:house_rule, @target).win

  <p class="finding same-difficulty">
    <Icon name={icons.target}/>
    <span>
      "To stay closest to the old difficulty, give the house rule "
      <b>"a target of {words.number(@target)}"</b>
      ", for {@chance.percent()}."
      if @chance.is_impossible() {
        easier = against(:house_rule, @target - 1).win
        " But no roll can make it, and {words.number(@target - 1)} gives {easier.percent()}."
      }
    </span>
  </p>
}
