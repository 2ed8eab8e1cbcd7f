# Reviews

## 2027-01-08, at commit c60e2f2

### What was tried
- The built server, against a separate model: 60 seasons and 254 games with drawn limits, finishes and carried starts, and limits changed mid-game. Each turn was sent twice at once, each confirmation raced a take-back, and the server was killed four times. Every score, start, place and figure that was compared agreed, and no ended season changed.
- A visitor, a barred player and a demoted one, repeated invitations, season numbers out of range, and two landlords editing the same terms.
- The page: the box through reloads, Back, lost replies and another landlord's edit; the keypad through double presses, an outage, a restart and a take-back; the charts and the chalk in Chromium, down to 320 pixels and up to starts of 9,980.
- Twenty odd names.

No bug turned up in scoring, starts, seasons or access. Both of those below are in names, and are minor, since a landlord can rename anyone.

### Bugs
1. **A regular can take a name that looks just like someone else's.**
   - Input: Ann is a regular. Ed renames himself `A\u{200a}nn`, which has a hair space, and Di renames herself `Ann\u{fff9}`, which ends in a character that isn't drawn.
   - Right answer: both are refused. NOTES.md says that nobody takes a name that differs from another only in capitals, spacing or invisible characters.
   - What it did: both were saved, and in Chromium the board had three rows that read "Ann". `An n`, with an ordinary space, was saved too, though that one can be told apart.
2. **A regular can take a name that shows nothing.**
   - Input: Ed renames himself `\u{fff9}`.
   - Right answer: it's refused. NOTES.md says that a name has to have something visible in it.
   - What it did: it was saved, and in Chromium his row on the board had no name.

### For the owner to decide
Each of these was seen, and is allowed by the ticket, README.md or NOTES.md. The limits are 81 to 151, with an opening start of 101. A win adds 30, and a loss takes off 15.

1. **One missed tick can lose the handicaps for good.** The landlord opens Spring unticked, and any regular makes a challenge and withdraws it. Ticking the box is now refused. Ending Spring and opening Summer ticked puts everyone on the opening start, since nobody played in Spring. After such an empty season the board still says "Starts were carried over from the season before". Should a season with no confirmed game be skipped, or the box stay open until a game is accepted?
2. **A landlord can cancel the effect of their own loss.** Ann beats the landlord in a season's first game. Before confirming, he sets the shortest and longest starts to 101, and afterwards he puts them back. Both stay on 101, where they'd have been on 131 and 86. He can also call off his own game when his opponent is on 2. Should a game go by the limits that it began with?
3. **A player can lead on a carried start and one loss.** Ann carries 151, and loses her only game to Cy, who goes from 101 to 131. Ann leads on 136, with no win.
4. **A barred player's carried start blocks new limits.** Bo carries 81 and is barred before he plays. A shortest start of 85 is refused, though the lowest start in the table is 86. The refusal names nobody, and after the first challenge the box can't be unticked. This bears on the open question in NOTES.md.
