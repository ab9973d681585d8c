import widgets/tabs
import ./explanation { Explanations }
import ./finder { Finder }
import ./opposed { Opposed }
import ./results { Results }
import ./target { AgainstTarget }

table Question | label: Str {
  target       | "Against a target"
  opposed      | "Against a roll"
  finder       | "Find a target"
  explanation  | "How it's built"
  results      | "Every result"
}

pub view Questions() {
  var question = Question.target

  <section class="card questions">
    <tabs.Tabs
      id="questions"
      aria-label="Questions"
      items={Question.all}
      selected={@question}
      on.select={@question = value}
    >
      view label(tab) { {tab.label} }
    </tabs.Tabs>
    <tabs.Panel id="questions" class="stack">
      match @question {
        :target => <AgainstTarget/>
        :opposed => <Opposed/>
        :finder => <Finder/>
        :explanation => <Explanations/>
        :results => <Results/>
      }
    </tabs.Panel>
  </section>
}
