import ../odds/chance { Chance }
import ../odds/contest { Outcome, Ties }
import ../session
import ../setup { Side }
import ./answers { Answer, EquivalentBonus, Meter }
import ./controls { Choice }
import ./rule_card { RuleCard }

const tie_rules: List<(Ties, Text)> = [
  (:draw, "stands as a draw"),
  (:win, "goes to the player"),
  (:lose, "goes to the opponent"),
  (:coin, "is settled by a coin"),
  (:reroll, "is rolled again"),
]

pub view Opposed() {
  live ties = session.saved.opposed_ties
  live old_margin = session.old_odds.minus(session.opponent_odds)
  live house_margin = session.house_odds.minus(session.opponent_odds)
  live house_outcome = contest.outcome(@house_margin, 0, @ties)

  <div class="pair">
    <div class="stack">
      <RuleCard key={session.loads} class="card opponent" title="Opponent" roller={:opponent}/>
      <div class="settings">
        <div>
          "A tie"
          <Choice
            label="A tie"
            options={tie_rules}
            selected={@ties}
            on.pick={session.set_opposed_ties(value)}
          />
        </div>
      </div>
    </div>
    <div class="stack">
      <Duel side={:old_rule} outcome={contest.outcome(@old_margin, 0, @ties)}/>
      <Duel side={:house_rule} outcome={@house_outcome}/>
    </div>
  </div>
  <EquivalentBonus old_odds={@old_margin} mark={0} ties={@ties} house_chance={@house_outcome.win}/>
}

view Duel(side: Side, outcome: Outcome) {
  <Answer side={side} figure={outcome.win.percent()}>
    <Meter outcome={outcome}/>
    <div>
      <Share verb="Wins" chance={outcome.win}/>
      if not outcome.draw.is_impossible() { <Share verb="Draws" chance={outcome.draw}/> }
      <Share verb="Loses" chance={outcome.loss}/>
    </div>
    if outcome.draw.is_certain() {
      <p>"These rolls always tie, however often they're rolled."</p>
    }
  </Answer>
}

view Share(verb: Str, chance: Chance) {
  <p class="share">
    <span>"{verb} {chance.percent()}"</span> ", exactly " <b>{chance.fraction()}</b>
  </p>
}
