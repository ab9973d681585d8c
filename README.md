# Odds for a House Rule

A dice calculator for the host of a tabletop game. It draws a proposed house rule beside the old rule, with exact chances, so that you know what it does before the table argues about it.

It's a web page with no server, written in Stet. Stet's pages are experimental, and this one has been tried only in Chromium.

    stet run --watch    # serves it at http://127.0.0.1:8080, with Node 22.15 or later
    stet test           # runs the tests, some of them in Chromium
    stet prove          # proves the claims
    stet release        # writes the site to site/dist

## Using it

Set the two rules with their controls, type them as dice notation, or pick one of the **Examples**. The top of the page gives the flat bonus that's nearest on average, and the tabs answer the rest.

- **Against a target:** each rule's chance, the nearest flat bonus at that target, and the target that keeps the old difficulty. Click the chart to move the target.
- **Against a roll:** the chances to win, draw and lose, under five rules for ties, and the nearest flat bonus.
- **Find a target:** the target that comes closest to the chance you want.
- **How it's built:** each step from one die to the whole rule.
- **Every result:** all the exact fractions.

The address holds the whole setup, so **Copy link** sends it to the group.

| Notation | Meaning |
|-|-|
| `1d20 + 1d4 - 2` | Groups of dice and a bonus, added or subtracted |
| `4d6kh3`, `2d20kl1` | Keep the highest 3, or the lowest 1 |
| `2d6ro1`, `2d6rr<=2` | Reroll 1s once, or 1s and 2s every time |
| `2d6!3` | A top face earns an extra roll, up to 3 times for each die |

A rule can have 3 groups of up to 20 dice, with up to 100 sides and 5 extra rolls, and a bonus from −99 to 99. All its dice together may show at most 600, which keeps the page quick.

## Where the brief is silent

- Low faces are rerolled first, then extra rolls are added to the die that earned them, and then dice are kept, within their own group. A rerolled top face earns an extra roll. An extra roll is never rerolled.
- Of two targets that are equally close, the lower is suggested, though never one below the first that can't be missed. Of two bonuses, it's the one nearer to 0.
- The closest target can be one that no roll makes. The page then says so, and shows its neighbors.
- If ties are rolled again but the two rolls always tie, that's a draw.
- The opponent's roll is the same under both rules.

## The rules that it keeps

**Chances are exact fractions that add up to one.** It's proved that the chances of a rule's results add up to exactly one, and that those of a win, a draw and a loss do. That each result gets the *right* share is only tested: against a list of every way to roll small pools, known answers, and 10,000 throws of large pools. Putting a fraction in lowest terms is only tested too. Percentages are rounded, so they may not add up to 100.

**A possible result is never shown as impossible.** It's proved that a chance is written as "0%" or "0" only if it's zero, and as "100%" or "1" only if it's one. It's also proved that the chart's full range takes in every result that has a chance, and that any such chance gets a bar of at least a hundredth of the chart's height. That the page draws these is tested. "Zoom in" leaves off the far tails, and says that they're still possible.

**Ties follow the chosen rule.** Given the chances of a roll, or of the gap between two rolls, it's proved that ties go where the rule says, and that no rule takes an outright win from either side. Working out that gap, and passing on the rule that was picked, are tested.

**The suggested target is the closest.** It's proved that no whole number's chance comes closer to the wanted one. The same is proved of the flat bonus against a target or a roll. Which of two equally close targets is picked, and reading the wanted chance from its field, are tested. For the bonus on average, each average and the rounding are proved, and taking one average from the other is tested.

The proofs are about calls that return. The notation, links, explanations, sample throws and all that the page shows are only tested.

## The code

In site/src, odds/ has the exact arithmetic and most of the claims, and rules/ has the dice and their notation. Neither has any state. session.stet has the page's state, and views/ draws it.

The page uses Stet's look, icons, tabs, menus, toasts and data table. Stet has no part for charts here, so the bars are plain elements. It leaves out tooltips, since those wait for the pointer to rest on one bar, and the line above the chart also follows a tap and the arrow keys. It leaves out extra/zoomable, which would enlarge the whole picture, where "Zoom in" has to stretch one axis and relabel it.
