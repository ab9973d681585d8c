import icons { Icon }
import widgets/toasts
import ./session
import ./setup { Side }
import ./views/chart { Chart }
import ./views/help { ExamplesMenu, NotationGuide }
import ./views/questions { Questions }
import ./views/rule_card { RuleCard }
import ./views/sharing { CopyByHand, CopyLink }
import ./views/tray { Tray }
import ./views/verdict { Verdict }

view Page() {
  <header class="masthead">
    <Icon name={icons.dices}/>
    <hgroup>
      <h1>"Odds for a House Rule"</h1>
      <p>"See what it does to the dice before the table argues about it."</p>
    </hgroup>
    <div class="row"><ExamplesMenu/><NotationGuide/><CopyLink/></div>
  </header>
  <main>
    <section class="card overview" aria-label="The two rules compared">
      <Verdict/>
      <Chart/>
    </section>
    <div class="rules">
      for side in Side.all {
        <RuleCard
          key={session.loads}
          class="card {side.name}"
          title={side.title}
          roller={:player(side)}
        >
          if side is :house_rule {
            <button
              class="ghost small"
              disabled={session.shown_rule(:old_rule) == session.shown_rule(:house_rule)}
              on.click={session.copy_old_rule()}
            >
              <Icon name={icons.copy_plus}/>"Copy the old rule"
            </button>
          }
        </RuleCard>
      }
      <Tray/>
    </div>
    <Questions/>
  </main>
  <CopyByHand/>
  <toasts.ToastList/>
}
