import ../odds/average { Average }
import ../odds/distribution { Distribution }
import ../plot { Frame }
import ../rules/rule { Rule }
import ../session
import ../setup { Side }
import ../steps
import ../words

pub view Explanations() {
  <div class="pair">
    for side in Side.all {
      <Explanation side={side} rule={session.shown_rule(side)}/>
    }
  </div>
}

view Explanation(side: Side, rule: Rule) {
  live all_steps = steps.of_rule(rule)

  <article class={side.name}>
    <h3 class="key">{side.title}</h3>
    <ol>
      for at, step in @all_steps key at {
        <li>
          <div>
            <h4>{step.title}</h4>
            <p>{step.reason}</p>
          </div>
          <Thumbnail odds={step.odds}/>
        </li>
      }
    </ol>
    <p class="outcomes">
      "Counting every roll that might be needed, there are "
      <b>{words.with_commas(session.odds(side).outcomes)}</b>
      " equally likely outcomes. Each gives one result, so the chances add up to exactly 1."
    </p>
  </article>
}

view Thumbnail(odds: Distribution) {
  live frame = Frame.around(odds, odds, :exactly)

  <figure>
    <div class="bars" class.dense={@frame.columns() > 30}>
      for total in @frame.first..=@frame.last {
        <i style.height="{@frame.height_in_percent(odds.exactly(total))}%"></i>
      }
    </div>
    <figcaption>
      <span>{words.number(odds.lowest)}</span>
      <span>" average {Average(odds).to_two_places()} "</span>
      <span>{words.number(odds.highest())}</span>
    </figcaption>
  </figure>
}
