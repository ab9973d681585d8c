import ../plot { Frame, Reading }
import ../session
import ../setup { Side }
import ../words

// Draws the two rules' chances side by side, and reads out those of the result that's pointed at.
// A click makes that result the target.
//
// Stet has no part for charts here, so the bars are plain elements. Its tooltips wait for the
// pointer to rest on one bar, where the readout also follows a tap and the arrow keys. And
// extra/zoomable would enlarge the whole picture, where "Zoom in" has to stretch one axis and
// relabel it.
pub view Chart() {
  var reading = Reading.exactly
  var pointed_at: Int? = none
  var is_zoomed = false
  live whole = Frame.around(session.old_odds, session.house_odds, @reading)
  live middle = @whole.zoomed_in(session.old_odds, session.house_odds)
  live frame = if @is_zoomed { @middle } else { @whole }

  fn move_target(press: KeyEvent, step: Int) {
    // These are the browser's, as Alt+Left is for Back.
    if press.alt or press.ctrl or press.meta { return }
    press.prevent_default()
    @pointed_at = none
    session.set_target((session.saved.target + step).clamp(@frame.first, @frame.last))
  }

  <figure>
    <figcaption>
      <div class="segmented" role="group" aria-label="What the bars show">
        for choice in Reading.all {
          <button aria-pressed={choice == @reading} on.click={@reading = choice}>
            {choice.label}
          </button>
        }
      </div>
      <Readout reading={@reading} total={@pointed_at else session.saved.target}/>
    </figcaption>
    <div
      class="plot"
      class.dense={is_dense(@frame)}
      role="slider"
      tabindex="0"
      aria-label="The target, on a chart of {session.unit.chart_subject}"
      aria-valuenow={session.saved.target}
      aria-valuemin={@frame.first}
      aria-valuemax={@frame.last}
      on.keydown.left={move_target(event, -1)}
      on.keydown.right={move_target(event, 1)}
      on.pointerleave={@pointed_at = none}
    >
      <div class="grid">
        for percent in @frame.grid_lines() { <div><span>"{percent}%"</span></div> }
      </div>
      if session.unit.axis_label is some(label) { <span class="unit">{label}</span> }
      for total in @frame.first..=@frame.last {
        <Column
          frame={@frame}
          reading={@reading}
          total={total}
          on.pointerenter={@pointed_at = total}
          on.click={session.set_target(total)}
        />
      }
    </div>
    <footer>
      <p class="hint">{hint(@frame, @whole)}</p>
      if @middle != @whole {
        <label><input type="checkbox" role="switch" checked={edit @is_zoomed}/>"Zoom in"</label>
      }
    </footer>
  </figure>
}

// Whether there are too many results for each to have a pair of bars.
fn is_dense(frame: Frame) -> Bool { frame.columns() > 60 }

fn hint(shown: Frame, whole: Frame) -> Text {
  if shown == whole and is_dense(shown) {
    return "Pick a result to make it the target. The two stripes mark all that each rule can roll."
  }

  if shown == whole {
    return "Pick a result to make it the target. Even the rarest gets a sliver of a bar."
  }

  (first, last) = (words.number(whole.first), session.unit.result(whole.last))
  "Rarer results are still possible, from {first} to {last}."
}

view Column(frame: Frame, reading: Reading, total: Int, ...div) {
  old_height = frame.height_in_percent(reading.chance(session.old_odds, total))
  house_height = frame.height_in_percent(reading.chance(session.house_odds, total))
  step = frame.label_step()
  target = session.saved.target
  is_success = total >= session.saved.target_ties.lowest_success(target)

  <div class="column" class.succeeds={is_success} role="presentation" data-total={total} ...>
    if total == target { <span class="flag"><b>"Target"</b></span> }
    <i class="bar old_rule" style.height="{old_height}%"></i>
    <i class="bar house_rule" style.height="{house_height}%"></i>
    if is_dense(frame) {
      for side in Side.all {
        if not session.odds(side).exactly(total).is_impossible() {
          <i class="stripe {side.name}"></i>
        }
      }
    }
    if total % step == 0 {
      <span class="tick" class.wide-only={total % (2 * step) != 0 and frame.columns() > 12}>
        {words.number(total)}
      </span>
    }
  </div>
}

view Readout(reading: Reading, total: Int) {
  <p class="readout">
    <span class="muted">"{reading.label} {session.unit.result(total)}"</span>
    for side in Side.all {
      <span class="key {side.name}">
        "{side.title} " <b>{reading.chance(session.odds(side), total).percent()}</b>
      </span>
    }
  </p>
}
