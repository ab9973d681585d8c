# Odds for a House Rule

This is a dice calculator for the host of a tabletop game. It draws a proposed house rule beside the old rule, with exact chances, so that you know what the change does before the table argues about it. It's a web page with no server, written in Stet.

## Comparing two rules

You need Stet, and Node 22.15 or later. Run this in the project's folder, and open http://127.0.0.1:8080.

    stet run --watch

Suppose that a player rolls a d20, adds 5 and needs 16. Your house rule would let a player who's flanking roll two d20s and keep the higher.

1. In the **Old rule** card, replace the notation with `1d20 + 5`.
2. In the **House rule** card, replace it with `2d20kh1 + 5`.
3. Under **Against a target**, type `16` as the target and press Enter.

The top of the page now says:

> On average, the house rule is nearest to a flat +3
>
> It raises the average by 3.33, from 15.50 to 18.83.

Below the chart, the old rule succeeds **50.00%** of the time, which is exactly 1/2, and the house rule **75.00%**, or 3/4. The page goes on:

> Here the house rule is nearest to a flat +5, which would give the old rule 75.00%.
>
> To stay closest to the old difficulty, give the house rule a target of 20, for 51.00%.

You can also set a rule with its card's controls, pick one of the **Examples**, or click the chart to move the target. **Copy link** gives the group your whole setup, and **Copy for chat** gives them the odds as plain text. The other tabs answer other questions.

- **Against a roll** gives the chances to win, draw and lose against an opponent, under five rules for ties, and the nearest flat bonus.
- **Find a target** suggests a target for the chance that you want.
- **How it's built** shows each step from one die to the whole rule.
- **Every result** lists all the exact fractions.

## What's proved and what's tested

The proofs cover the arithmetic, from a rule's dice to a written figure or the height of a bar. They don't cover the page around it. **That the page works from what you entered, and shows each answer in the right place and words, is only tested.**

### Proved

**Chances are exact fractions that add up to one.** Each result gets exactly its share of all the ways that the dice could fall, with rerolls, extra rolls, hits, kept dice, added and subtracted groups and the bonus. The shares add up to one, and so do those of a win, a draw and a loss. A fraction is written exactly, in lowest terms. A percentage is written to the nearest hundredth, so percentages may not add up to 100.

**A possible result is never written as impossible.** Any result that the dice can roll has a chance above zero. A chance is written as "0%" or "0" only if it's zero, and as "100%" or "1" only if it's one. Any other that would round that far is "<0.01%" or ">99.99%".

**The chart has a bar for every possible result,** unless you zoom in.

- It runs from the lowest possible result to the highest.
- A possible result's bar is at least a hundredth of the chart's height, and a chance of zero has no bar. Taller bars are to scale, within a thousandth of that height, and a likelier result's is never shorter.
- The chart is tall enough for every bar, to a thousandth of a percent. The tallest bar fills over half of it, unless the scale stops at 1%.
- **Zoom in** leaves off the results at one end only if, together, they come up at most once in 2,000 rolls under each rule. It always does if they're rarer than that.

**Asking for a higher face never gives a group more hits.** If only the least hit is raised, the group is never likelier to score at least any given number. That's the group's own score, so a rule that subtracts the group can gain.

**Ties follow the chosen rule.** No rule for ties takes an outright win from either side. Against a roll, an outright win, a tie and an outright loss are just the cases in which the player's roll is higher, equal and lower.

**The suggested target is the closest.** No whole number's chance comes closer to the wanted one, though it may be a target that no roll makes. Of two that are equally close it's the lower, though never one below the first that can't be missed.

**So is the flat bonus.** Against a target or a roll, no other bonus brings the old rule closer to the house rule's chance to win. Draws don't count toward that. Of two that are equally close, it's the one nearer to 0. In the headline, the averages come from all the ways to roll, and the bonus is the whole number nearest to the house rule's average less the old rule's.

**The chat's figures are the chances of success to the nearest whole percent,** with a half rounded up, for any rule, target and rule for a tie. A figure is "0%" just when no roll succeeds, and "100%" just when every roll does. Any other that would round that far is "<1%" or ">99%".

### Only tested

- **That the proofs mean by a rule what players do.** "All the ways that the dice could fall" is defined in rules/meaning.stet and odds/rolls.stet, and takes "reroll every time" to leave the other faces equally likely. The chances are compared with known answers, a separate list of the ways to roll small pools, and 10,000 throws of large ones.
- **Reading and keeping your setup:** the notation, the controls, the wanted chance, links, Back and Undo. That refused notation changes no rule is tried on generated typing, in each card and with six ways of leaving the field. test/browser_keys.py checks which arrow keys the page leaves to the browser. The limits on a rule are checked whenever one is made, but what counts toward 600 is only tested.
- **The words:** the sentences around each figure, the explanations and sample throws, when the page says "hits" or gives no flat bonus, and its saying that what **Zoom in** left off is still possible.
- **The rest of the chat's text:** which rules and targets it gives, its link, and that copying changes nothing. test/clipboard.py tries a browser that refuses the clipboard, and one that's slow to answer.
- **That the bars can be seen.** They're measured on charts of 60, 61 and 1,399 results, on a wide screen and a phone. test/rarest_bars.py checks the pixels of seven charts in light and dark, and of two in high contrast and on paper.
- **That the controls fit.** test/cards_fit.py measures them at widths from 320 to 1366 px, with a mouse and by touch, in the fonts of the machine that runs it.
- **That an answer always comes.** The proofs don't rule out a calculation that crashes or never ends. That's tried on generated rules and on the largest.

## The notation

| Notation | Meaning |
|-|-|
| `1d20 + 1d4 - 2` | Groups of dice and a bonus, added or subtracted |
| `4d6kh3`, `2d20kl1` | Keep the highest 3, or the lowest 1 |
| `2d6ro1`, `2d6rr<=2` | Reroll 1s once, or 1s and 2s every time |
| `2d6!3` | A top face earns an extra roll, up to 3 times for each die |
| `8d10>=7` | Count hits: each face of 7 or more is one |
| `8d10>=7f1`, `8d10>=7f<=2` | Each 1, or each 1 and 2, cancels a hit |
| `8d10>=7dbl` | The top face is two hits |

A group's options come in any order, each once, and are written back as in `8d10ro1!2kh5>=7f1dbl`. `>7`, `f2` and `ro2` are refused, since other tools read them in two ways.

## The rules of the page

These are in addition to the proved rules above.

### Rolls and answers

- Low faces are rerolled first, then extra rolls are added to the die that earned them, and then dice are kept, within their own group. A rerolled top face earns an extra roll. An extra roll is never rerolled.
- If no roll can make a suggested target, the page says so, and shows the chance of the one below it.
- The opponent's roll is the same under both rules.
- If ties are rolled again but the two rolls always tie, that's a draw.
- If the target is off the chart, either arrow key brings it to the nearer end. With Alt, Ctrl or Command held, the chart leaves an arrow key to the browser.

### Counting hits

- Any group can count hits, in either rule or the opponent's roll. The least hit is from 2 to the top face. `f` and `dbl` need `>=` in their group, and the faces that cancel are below the least hit. A result can be below zero.
- Rerolls come first, and only the face that stands counts. An extra roll is judged by itself: it can hit, count double and earn another, but never cancels.
- A die scores the hits of its face and its extra rolls. Keeping goes by that score, and a die that isn't kept neither hits nor cancels.
- A counted group is added or subtracted like any other, even beside a summed one, and so is the bonus.
- When a control makes the die smaller, the least hit comes down to the top face if it must. Cancelling faces come down to stay below the least hit, also when its own control lowers it.
- A rule counts hits if all its groups do. When both rules do, the headline and the chart say that their numbers are hits.
- When one rule counts hits and the other has no counted group, the page gives no flat bonus, and says why. It still gives both averages, and the target that keeps the old difficulty. A rule that mixes counted and summed groups always gets a flat bonus.

### Entering a setup

- **Typing that ends in refused notation leaves the rule, its odds and its link as they were before that typing.** While the host types, the odds follow each notation that's accepted. If the text is refused when she leaves the field, or presses Enter or Escape, the rule goes back to what it was when she entered the field or last pressed Enter there, and the notice names it. The address has that rule for as long as the text is refused, so a reload finds it too.
- Refused text stays for her to correct, except after Escape, or a change of tabs for the opponent.
- A click or a tap closes a card's notice, and does what Escape does in its notation field. No control moves just because a notice comes or goes.
- A wanted chance is from 0 to 100, with at most two decimals, after a point or a comma. It can end in one percent sign, with or without a space, and have any script's digits. Other text stays in the field, and the page says what's allowed and which chance the targets are still for, until the field, the slider or a difficulty gives another.
- From 320 px up, every list in a card shows its whole choice, every control lies inside its card, and the page doesn't scroll sideways. Long notation scrolls within its field.

### Links, Back and Undo

- The address holds the whole setup.
- An example replaces both rules, the target and the opponent. **Undo** puts back just what its button replaced.
- After an example, **Copy the old rule** or **Undo**, the browser's Back returns to what was there before.

### Copying for the chat

- The text has nine lines: the two rules, the rule for a tie, five targets such as "Target 16: old 50%, house 75%", and the link that **Copy link** would give.
- It's for the setup that the page has when the button is pressed. If a field holds notation that's refused, that's the rule that the odds are still for.
- The targets run from two below the page's to two above it, even past the chart's ends or the target's limit. The form is the same for hits.
- The page says that the text was copied. If the browser won't copy it, the page says so, and shows the text to copy by hand.
- Copying changes no rule, target or answer, and leaves Back and Undo as they were.

## Known limits

- **A rule has a largest size.** It can have 3 groups of up to 20 dice, with up to 100 sides and 5 extra rolls, and a bonus from −99 to 99. All its dice together may show at most 600. Toward that, a counted group's dice, kept or not, count the most hits that they could score. Switching a counted group back to a sum is refused if that would pass 600.
- **The target that you set is from −999 to 999.**
- **The largest counted rules bring a long wait.** The page is quick except where dozens of counted dice all earn several extra rolls. With sixty such dice in both rules and the opponent's roll, **Against a roll** takes 3 or 4 seconds for d10s, and 10 to 13 for d100s. The wait can come again with each edit.
- **A crowded chart can mislead.** With over 60 results the two rules' bars overlap, so each rule also has a stripe under all that it can roll. Several results can then share a pixel, which can make an impossible one look possible. The line above the chart and **Every result** tell them apart.
- **The page has been tried only in Chromium,** and Stet's pages are experimental.

## The code

    stet test           # runs the tests, some of them in Chromium
    stet test --scripts # also runs the scripts in test/, with Python 3.10 or later
    stet prove          # proves the claims
    stet release        # writes the site to site/dist

The program is in site/src.

- odds/ has the exact arithmetic and most of the claims, and rules/ has the dice and their notation. Neither has any state, and each keeps its longer proofs in its own proofs/. promises.stet joins the claims up, from the dice to what's shown.
- setup.stet has all that the host can choose, and link.stet keeps that in the address. wanted.stet reads a typed chance, and success.stet says what succeeds against a target.
- typing.stet has the states of a rule's card, and the events that move between them. session.stet holds the page's state, and the odds that follow from it.
- plot.stet lays out the chart. steps.stet, chat.stet, scale.stet and words.stet write the explanations, the chat's text, the words for hits and totals, and numbers.
- app.stet and views/ draw the page, with Stet's look, icons, tabs, menus, toasts, dialog and data table. views/chart.stet says why it leaves out tooltips and extra/zoomable, and views/sharing.stet why it leaves out extra/code_view.

The .tests files lie beside the code, and share their helpers in helpers.tests and odds/helpers.tests. The scripts in test/ check the built site's pixels, layout, keys and copying.

What checks the code is kept apart from it, however alike the two look, since one slip could otherwise change both. That goes for rules/meaning.stet, odds/rolls.stet, every spec function, the slow model in rules/chances.tests, the rolling in rules/throw.stet, and `shortest` in views/finder.tests.
