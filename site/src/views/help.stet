import icons { Icon }
import widgets/menus
import ../examples { Example }
import ../session

pub view ExamplesMenu() {
  <menus.Menu>
    view label() { <Icon name={icons.book_open}/> "Examples" }
    for example in Example.all {
      <menus.MenuItem
        on.click={session.load(:rolls_and_target, example.to_setup(), "Loaded “{example.title}”.")}
      >
        {example.title}
      </menus.MenuItem>
    }
  </menus.Menu>
}

const notation_guide: List<(Text, Text)> = [
  ("3d6 + 2", "Three six-sided dice, plus 2"),
  ("4d6kh3", "Keep the highest 3"),
  ("2d20kl1", "Keep the lowest 1"),
  ("2d6ro1", "Reroll 1s once"),
  ("2d6rr<=2", "Reroll 1s and 2s every time"),
  ("2d6!3", "A 6 earns an extra roll, up to 3 times for each die"),
  ("d20 - d4", "Add or subtract other dice"),
  ("8d10>=7", "Count hits: each 7 or more is one"),
  ("8d10>=7f1", "Each 1 cancels a hit"),
  ("8d10>=7f<=2", "Each 1 or 2 cancels a hit"),
  ("8d10>=7dbl", "Each 10 is two hits"),
]

pub view NotationGuide() {
  <menus.Popover popup_label="Dice notation">
    view label() { <Icon name={icons.keyboard}/> "Notation" }
    <dl>
      for (example, meaning) in notation_guide key example {
        <dt>{example}</dt>
        <dd>{meaning}</dd>
      }
    </dl>
    <p class="muted">"Rerolls come first, then extra rolls, and then the dice are kept."</p>
    <p class="muted">
      "Counted dice are kept by their hits. An extra roll can hit, but never cancels."
    </p>
  </menus.Popover>
}
