import icons { Icon }
import ../rules/notation
import ../rules/rule { Rule, max_bonus, max_pools }
import ../session
import ../setup { Roller }
import ../typing { Event }
import ./controls { Stepper }
import ./pool_fields { PoolFields }

// Edits a rule, by its notation or by its controls. typing.stet says what each event does.
pub view RuleCard(title: Str, roller: Roller, children: view(), ...section) {
  live rule = session.shown.rule(roller)
  live entry = session.typing.entry(roller)

  fn tell(event: Event) { session.tell_card(roller, event) }

  // A field that's removed hears no blur.
  task tell_of_removal {
    on_exit(() => tell(:remove_card))
    await sleep(forever)
  }

  action leave_field() {
    restart if running

    if @entry.problem() is none or not is_mid_press() { return tell(:leave) }
    tell(:leave_by_press)
    await Window.wait_for(["mouseup", "contextmenu"])
    tell(:release)
  }

  <section aria-label={title} tabindex="-1" ...>
    <header><h2>{title}</h2> children()</header>
    if @entry.problem() is some(problem) {
      <p class="problem" role="status">
        "{problem} The odds are still for {notation.write(@rule)}."
        <button class="plain" aria-label="Close the notice for {title}" on.click={tell(:dismiss)}>
          <Icon name={icons.x}/>
        </button>
      </p>
    }
    <input
      class="notation"
      aria-label="{title} notation"
      aria-invalid={@entry is :refused(_, _)}
      autocomplete="off"
      autocapitalize="off"
      spellcheck="false"
      value={@entry.typed_text() else notation.write(@rule)}
      on.input={tell(:write(value))}
      on.blur={leave_field()}
      on.keydown.enter={tell(:enter)}
      on.keydown.escape={tell(:dismiss)}
      on.keydown.tab={tell(:tab)}
    />
    for at, pool in @rule.pools key at {
      <PoolFields
        name={if @rule.pools.size == 1 { "{title}" } else { "{title} group {at + 1}" }}
        pool={pool}
        is_alone={@rule.pools.size == 1}
        on.change={tell(:use_control(:pool(at, value)))}
        on.remove={tell(:use_control(:remove_pool(at)))}
      />
    }
    <div class="fields">
      <span>"Bonus"</span>
      <div>
        <Stepper
          label="{title} bonus"
          number={@rule.bonus}
          limit={max_bonus}
          on.change={tell(:use_control(:bonus(value)))}
        />
        <button
          class="ghost small end"
          aria-label="More dice for {title}"
          disabled={@rule.pools.size == max_pools}
          on.click={tell(:use_control(:add_pool))}
        >
          <Icon name={icons.plus}/>"More dice"
        </button>
      </div>
    </div>
  </section>
}

fn is_mid_press() -> Bool {
  not Window.find(":is(button, label, [role=slider]):active", "id").is_empty()
}
