# Reviews

## 2027-01-09, at d1b7652

**No bug was found.** All of this was tried on the built site, in Chromium.

- **The figures.** 300 random setups, summed, counted and mixed, under every rule for ties, matched a separate model in exact fractions. That covered the headline's bonus, the chances against a target and a roll, both flat bonuses, both suggested targets, which results have bars, the table's first page, and the chat's text and its link.
- **Input.** About 40 odd notations, 25 odd targets and wanted chances, and damaged links. Each was read correctly, held to its limit, or refused. Through 1,500 random changes to a rule, its controls and its notation always agreed.
- **Getting work back.** An example or **Copy the old rule** twice, Undo after several copies, typing after Back, and Back or a reload straight after an edit. Nothing was lost. After a long drag of the slider, the address lags by up to half a second, but a copied link doesn't.
- **Copying.** With a target or a bonus still being typed, with refused notation, and in a browser that has no clipboard.
- **The largest rules,** under every tab. **Against a roll** took up to 12 seconds, as README.md says. Nothing else took much over 3.

### For the owner to decide

None of these breaks a rule in SPEC.md or README.md.

1. **A refused rule can leave one that the host never meant.** Type `7d100` in a notation field, a key at a time. It's refused, and the odds are for `7d10`, which it passed on the way. The card says so, but **Copy for chat** copies `7d10` as usual. In the opponent's field, the warning is gone after a visit to another tab, and `7d10` stays.
2. **A fair wanted chance is refused with no reason.** `30%`, `33.333` and `33,3` each get only "Wanted chance: This isn't valid.", and so does `150`. The targets stay those for the last chance. Nothing says to use a point, at most two decimals and no percent sign.
3. **A refused control hides Copy the old rule.** With a house rule of `7d6`, pick d100. The notice replaces the card's title and that button. It has no way to be closed by pointer, short of changing that rule or loading another.
4. **The longest wait comes again with each edit.** With three groups of `20d100ro<=37!4>=51f<=13dbl` in both rules and the opponent's roll, each step of the opponent's bonus freezes **Against a roll** for 11 seconds, and a change of the rule for ties for 3.
5. **On a phone, an impossible result can look possible.** `1d100!5` can't roll 100, 200, 300, 400 or 500, but in a window 375 px wide its stripe has no gaps. The line above the chart is right. README.md names this gap.

## 2027-01-09, at 8f8c1fb

**One small bug was found, in the layout. No figure was wrong.** This review looked where the last one didn't, on the built site in Chromium. Phones were emulated, with touch.

- **The rest of the figures.** Through 600 random edits of the rules, made with the tab in question open, these matched a separate model in exact fractions: each step of **How it's built** with its fractions and the count of outcomes, every page of **Every result** in both orders, the bars under **Exactly**, **At least** and **Zoom in**, the line above the chart, and the target after a click or an arrow key.
- **Sample throws.** In 800 throws, every reroll, extra roll, kept die, hit and total followed its rule. Over 3,000 more of `1d6` against `1d6`, the 36 pairs came up evenly.
- **Real keys and clicks.** Pressing a button with a number half typed, editing the middle of the notation, Ctrl+Z, stepping through a control to a refused die, removing groups, and Undo after a later edit. The controls and the address agreed, and Back found the edit that Undo had replaced.
- **Leaving the site and coming back,** with and without the browser's page cache. The setup was kept.
- **Layout,** at eight widths from 320 to 1366 px, with the menus, the widest chart, and a large throw in dark mode.

### Bug

1. **In a rule with two or three groups, the controls can hide which dice are chosen.**
   - *Input:* on a phone 375 px wide, pick the example "A blessing adds a d4". Under **Against a roll**, give the opponent `1d20 + 1d4`.
   - *Right answer:* the die controls read "d20" and "d4". They're how the host sets the dice, and all that tells her which group the reroll and keep controls below them belong to.
   - *What it did:* the house rule's d20 reads "d…", and both of the opponent's dice read just "d". At 360 px, `12d4` reads "1.." and "d..". At 320 px, none of the sign, the number or the die can be read, so + looks like −. Even at 1366 px, the d100 of `1d100 + 1d10` reads "d…". The notation and the odds stay right.

### For the owner to decide

1. **With the chart in focus, Alt+Left moves the target.** That's the browser's key for Back, and the page cancels it. A click on the chart gives it the focus, so a host who then wants her earlier setup gets a target that's one lower.
2. **On a phone 320 px wide, the page is 337 px wide.** **More dice** sticks out of each rule's card, even on the first visit. From 360 px up, the page fits.
