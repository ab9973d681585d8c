// The parts that the answers to several questions share.
import icons { Icon }
import ../odds/chance { Chance }
import ../odds/contest { Outcome, Ties }
import ../odds/distribution { Distribution }
import ../odds/matching
import ../session
import ../setup { Side }
import ../success { TargetTies }
import ../words
import ./controls { Choice }

pub fn against(side: Side, target: Int) -> Outcome {
  session.saved.target_ties.outcome(session.odds(side), target)
}

pub fn closest_target(side: Side, wanted: Chance) -> Int {
  matching.target(session.odds(side), session.saved.target_ties.in_contest, wanted)
}

pub view TargetTiesChoice() {
  <div>
    "A tie with the target"
    <Choice
      label="A tie with the target"
      options={TargetTies.all.map(ties => (ties, Text(ties.verb)))}
      selected={session.saved.target_ties}
      on.pick={session.set_target_ties(value)}
    />
  </div>
}

// One rule's answer, as a large figure and then its details.
pub view Answer(side: Side, figure: Str, children: view()) {
  <article class="answer {side.name}">
    <header>
      <h3 class="key">{side.title}</h3>
      <strong>{figure}</strong>
    </header>
    children()
  </article>
}

pub view Meter(outcome: Outcome) {
  <div class="meter" aria-hidden="true">
    <Segment class="win" chance={outcome.win}/>
    <Segment class="draw" chance={outcome.draw}/>
    <Segment class="loss" chance={outcome.loss}/>
  </div>
}

// The styles give a segment a least width, so one that's possible always shows.
view Segment(chance: Chance, ...i) {
  if not chance.is_impossible() { <i style.flex-grow={chance.share_of(1000)} ...></i> }
}

// Says which flat bonus would bring the old rule closest to the house rule's chance in a contest.
pub view EquivalentBonus(old_odds: Distribution, mark: Int, ties: Ties, house_chance: Chance) {
  <p class="finding equivalent">
    <Icon name={icons.scale}/>
    if session.scale is :unlike(_, _) {
      <span>
        "One rule counts hits and the other adds up its dice, so no flat bonus compares them."
      </span>
    } else {
      bonus = matching.bonus(old_odds, mark, ties, house_chance)
      chance = contest.outcome(old_odds, mark - bonus, ties).win
      <span>
        "Here the house rule is nearest to " <b>"a flat {words.signed(bonus)}"</b>
        ", which would give the old rule {chance.percent()}."
      </span>
    }
  </p>
}
