import icons { Icon }

// A select for values of any type. Each option is a value and its words.
pub view Choice<T: Equal + Owned + Copy>(
  label: Str,
  options: [(T, Text)],
  selected: T,
  on.pick: T,
) {
  <select
    aria-label={label}
    value={options.first_where(option => option.0 == selected)?.1 else ""}
    on.change={
      for (choice, words) in options {
        if words == value { on.pick(choice) }
      }
    }
  >
    for (_, words) in options key words { <option value={words}>{words}</option> }
  </select>
}

// A whole number from `-limit` to `limit`, to type or to step through.
pub view Stepper(label: Str, number: Int, limit: Size, on.change: Int) {
  <span class="stepper">
    <button
      aria-label="{label}: one less"
      disabled={number <= -limit}
      on.click={on.change(number - 1)}
    >
      <Icon name={icons.minus}/>
    </button>
    <input
      type="number"
      aria-label={label}
      value={number}
      on.change={on.change(value.clamp(-limit, limit))}
    />
    <button
      aria-label="{label}: one more"
      disabled={number >= limit}
      on.click={on.change(number + 1)}
    >
      <Icon name={icons.plus}/>
    </button>
  </span>
}
