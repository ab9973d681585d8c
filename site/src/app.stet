import icons { Icon }
import ./views/chart { Chart }
import ./views/verdict { Verdict }

view Page() {
  <header class="masthead">
    <Icon name={icons.dices}/>
    <hgroup>
      <h1>"Odds for a House Rule"</h1>
      <p>"See what it does to the dice before the table argues about it."</p>
    </hgroup>
  </header>
  <main>
    <section class="card overview" aria-label="The two rules compared">
      <Verdict/>
      <Chart/>
    </section>
  </main>
}
