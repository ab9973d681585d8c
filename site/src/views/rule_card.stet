import icons { Icon }
import ../rules/editing { Change }
import ../rules/notation
import ../rules/rule { Rule, max_bonus, max_pools }
import ../session
import ../setup { Roller }
import ./controls { Stepper }
import ./pool_fields { PoolFields }

// Edits a rule, by its notation or by its controls. Each follows the other.
pub view RuleCard(title: Str, roller: Roller, children: view(), ...section) {
  live rule = session.shown_setup.rule(roller)

  // The notation is left as it's typed until the person has finished, or for as long as it's wrong.
  var draft: Text? = none
  var problem: Text? = none

  // The rule as it was on entering the field, or at the last Enter, once there's been typing since.
  var before_typing: Rule? = none

  // A field that's removed hears no blur.
  task end_preview_with_card {
    on_exit(() => session.end_preview())
    await sleep(forever)
  }

  fn read_draft(text: Str) {
    earlier = @before_typing else @rule
    @before_typing = earlier
    @draft = Text(text)
    typed = notation.read(text) catch refusal {
      @problem = refusal.reason
      session.take_back(roller, earlier)
      return
    }

    @problem = none
    session.set_rule(roller, typed)
  }

  fn confirm() {
    @before_typing = none
    session.end_preview()
  }

  action leave_field() {
    restart if running

    @before_typing = none
    if @problem is none { return drop_draft() }

    // Another rule can move the controls, and one that moved in mid-press would miss its click.
    if not Window.find(":is(button, label, [role=slider]):active", "id").is_empty() {
      await Window.wait_for(["mouseup", "contextmenu"])
    }

    session.end_preview()
  }

  fn drop_draft() {
    session.end_preview()
    @draft = none
    @problem = none
  }

  fn apply(change: Change) {
    drop_draft()
    changed = editing.changed(@rule, change) catch refusal {
      @problem = refusal.reason
      return
    }

    session.set_rule(roller, changed)
  }

  <section aria-label={title} tabindex="-1" ...>
    <header><h2>{title}</h2> children()</header>
    if @problem is some(problem) {
      <p class="problem" role="status">
        "{problem} The odds are still for {notation.write(@rule)}."
        <button class="plain" aria-label="Close the notice for {title}" on.click={drop_draft()}>
          <Icon name={icons.x}/>
        </button>
      </p>
    }
    <input
      class="notation"
      aria-label="{title} notation"
      aria-invalid={@draft is not none and @problem is not none}
      autocomplete="off"
      autocapitalize="off"
      spellcheck="false"
      value={@draft else notation.write(@rule)}
      on.input={read_draft(value)}
      on.blur={leave_field()}
      on.keydown.enter={confirm()}
      on.keydown.escape={drop_draft()}
      // By the blur, Tab may have picked a control that only the preview has.
      on.keydown.tab={session.end_preview()}
    />
    for at, pool in @rule.pools key at {
      <PoolFields
        name={if @rule.pools.size == 1 { "{title}" } else { "{title} group {at + 1}" }}
        pool={pool}
        is_alone={@rule.pools.size == 1}
        on.change={apply(:pool(at, value))}
        on.remove={apply(:remove_pool(at))}
      />
    }
    <div class="fields">
      <span>"Bonus"</span>
      <div>
        <Stepper
          label="{title} bonus"
          number={@rule.bonus}
          limit={max_bonus}
          on.change={apply(:bonus(value))}
        />
        <button
          class="ghost small end"
          aria-label="More dice for {title}"
          disabled={@rule.pools.size == max_pools}
          on.click={apply(:add_pool)}
        >
          <Icon name={icons.plus}/>"More dice"
        </button>
      </div>
    </div>
  </section>
}
