import icons { Icon }
import ../rules/editing { Change }
import ../rules/notation
import ../rules/rule { Rule, max_bonus, max_pools }
import ./controls { Stepper }
import ./pool_fields { PoolFields }

// Edits a rule, by its notation or by its controls. Each follows the other.
pub view RuleCard(title: Str, rule: Rule, on.edit: Rule, children: view(), ...section) {
  // The notation is left as it's typed until the person has finished, or for as long as it's wrong.
  var draft: Text? = none
  var problem: Text? = none

  fn read_draft(text: Str) {
    @draft = Text(text)
    typed = notation.read(text) catch refusal {
      @problem = refusal.reason
      return
    }

    @problem = none
    on.edit(typed)
  }

  fn drop_draft() {
    @draft = none
    @problem = none
  }

  fn apply(change: Change) {
    drop_draft()
    changed = editing.changed(rule, change) catch refusal {
      @problem = refusal.reason
      return
    }

    on.edit(changed)
  }

  <section aria-label={title} tabindex="-1" ...>
    <header><h2>{title}</h2> children()</header>
    <input
      class="notation"
      aria-label="{title} notation"
      aria-invalid={@draft is not none and @problem is not none}
      autocomplete="off"
      autocapitalize="off"
      spellcheck="false"
      value={@draft else notation.write(rule)}
      on.input={read_draft(value)}
      on.blur={if @problem is none { drop_draft() }}
      on.keydown.escape={drop_draft()}
    />
    if @problem is some(problem) {
      <p class="problem" role="status">
        "{problem} The odds are still for {notation.write(rule)}."
      </p>
    }
    for at, pool in rule.pools key at {
      <PoolFields
        name={if rule.pools.size == 1 { "{title}" } else { "{title} group {at + 1}" }}
        pool={pool}
        is_alone={rule.pools.size == 1}
        on.change={apply(:pool(at, value))}
        on.remove={apply(:remove_pool(at))}
      />
    }
    <div class="fields">
      <span>"Bonus"</span>
      <div>
        <Stepper
          label="{title} bonus"
          number={rule.bonus}
          limit={max_bonus}
          on.change={apply(:bonus(value))}
        />
        <button
          class="ghost small end"
          aria-label="More dice for {title}"
          disabled={rule.pools.size == max_pools}
          on.click={apply(:add_pool)}
        >
          <Icon name={icons.plus}/>"More dice"
        </button>
      </div>
    </div>
  </section>
}
