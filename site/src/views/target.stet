import icons { Icon }
import ../odds/chance { Chance }
import ../odds/contest { Outcome, Ties }
import ../odds/matching
import ../session
import ../setup { Side, max_target }
import ../words
import ./answers { Answer, EquivalentBonus, Meter }
import ./controls { Choice, Stepper }
import ./sharing { CopyForChat }

const tie_rules: List<(Ties, Text)> = [(:win, "succeeds"), (:lose, "fails")]

pub view AgainstTarget() {
  (target, ties) = (session.saved.target, session.saved.target_ties)

  <div class="settings">
    <div>
      "Target"
      <Stepper
        label="Target"
        number={target}
        limit={max_target}
        on.change={session.set_target(value)}
      />
    </div>
    <TargetTies/>
    <CopyForChat/>
  </div>
  <div class="pair">
    for side in Side.all {
      outcome = against(side, target)
      <Answer side={side} figure={outcome.win.percent()}>
        <Meter outcome={outcome}/>
        <p>"The chance of success is exactly " <b>{outcome.win.fraction()}</b> "."</p>
      </Answer>
    }
  </div>
  <div class="findings">
    <EquivalentBonus
      old_odds={session.old_odds}
      mark={target}
      ties={ties}
      house_chance={against(:house_rule, target).win}
    />
    <SameDifficulty old_chance={against(:old_rule, target).win}/>
  </div>
}

pub view TargetTies() {
  <div>
    "A tie with the target"
    <Choice
      label="A tie with the target"
      options={tie_rules}
      selected={session.saved.target_ties}
      on.pick={session.set_target_ties(value)}
    />
  </div>
}

view SameDifficulty(old_chance: Chance) {
  live target = matching.target(session.house_odds, session.saved.target_ties, old_chance)
  live chance = against(:house_rule, @target).win

  <p class="finding same-difficulty">
    <Icon name={icons.target}/>
    <span>
      "To stay closest to the old difficulty, give the house rule "
      <b>"a target of {words.number(@target)}"</b>
      ", for {@chance.percent()}."
      if @chance.is_impossible() {
        easier = against(:house_rule, @target - 1).win
        " But no roll can make it, and {words.number(@target - 1)} gives {easier.percent()}."
      }
    </span>
  </p>
}

pub fn against(side: Side, target: Int) -> Outcome {
  contest.outcome(session.odds(side), target, session.saved.target_ties)
}
