import icons { Icon }
import widgets/toasts
import ./session
import ./setup { Side }
import ./views/chart { Chart }
import ./views/questions { Questions }
import ./views/rule_card { RuleCard }
import ./views/sharing { CopyLink }
import ./views/verdict { Verdict }

view Page() {
  <header class="masthead">
    <Icon name={icons.dices}/>
    <hgroup>
      <h1>"Odds for a House Rule"</h1>
      <p>"See what it does to the dice before the table argues about it."</p>
    </hgroup>
    <div class="row"><CopyLink/></div>
  </header>
  <main>
    <section class="card overview" aria-label="The two rules compared">
      <Verdict/>
      <Chart/>
    </section>
    <div class="rules">
      for side in Side.all {
        <RuleCard
          class="card {side.name}"
          title={side.title}
          rule={session.rule(side)}
          on.edit={session.set_rule(side, value)}
        />
      }
    </div>
    <Questions/>
  </main>
  <toasts.ToastList/>
}
