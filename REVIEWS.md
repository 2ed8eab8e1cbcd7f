# Reviews

## 2027-01-08, at commit c60e2f2

### What was tried
- The built server, against a separate model: 60 seasons and 254 games with drawn limits, finishes and carried starts, and limits changed mid-game. Each turn was sent twice at once, each confirmation raced a take-back, and the server was killed four times. Every score, start, place and figure that was compared agreed, and no ended season changed.
- A visitor, a barred player and a demoted one, repeated invitations, season numbers out of range, and two landlords editing the same terms.
- The page: the box through reloads, Back, lost replies and another landlord's edit; the keypad through double presses, an outage, a restart and a take-back; the charts and the chalk in Chromium, down to 320 pixels and up to starts of 9,980.
- Twenty odd names.

No bug turned up in scoring, starts, seasons or access. Both of those below are in names, and are minor, since a landlord can rename anyone.

### Bugs
1. **A regular can take a name that looks just like someone else's.**
   - Input: Ann is a regular. Ed renames himself `A\u{200a}nn`, which has a hair space, and Di renames herself `Ann\u{fff9}`, which ends in a character that isn't drawn.
   - Right answer: both are refused. NOTES.md says that nobody takes a name that differs from another only in capitals, spacing or invisible characters.
   - What it did: both were saved, and in Chromium the board had three rows that read "Ann". `An n`, with an ordinary space, was saved too, though that one can be told apart.
2. **A regular can take a name that shows nothing.**
   - Input: Ed renames himself `\u{fff9}`.
   - Right answer: it's refused. NOTES.md says that a name has to have something visible in it.
   - What it did: it was saved, and in Chromium his row on the board had no name.

### For the owner to decide
Each of these was seen, and is allowed by the ticket, README.md or NOTES.md. The limits are 81 to 151, with an opening start of 101. A win adds 30, and a loss takes off 15.

1. **One missed tick can lose the handicaps for good.** The landlord opens Spring unticked, and any regular makes a challenge and withdraws it. Ticking the box is now refused. Ending Spring and opening Summer ticked puts everyone on the opening start, since nobody played in Spring. After such an empty season the board still says "Starts were carried over from the season before". Should a season with no confirmed game be skipped, or the box stay open until a game is accepted?
2. **A landlord can cancel the effect of their own loss.** Ann beats the landlord in a season's first game. Before confirming, he sets the shortest and longest starts to 101, and afterwards he puts them back. Both stay on 101, where they'd have been on 131 and 86. He can also call off his own game when his opponent is on 2. Should a game go by the limits that it began with?
3. **A player can lead on a carried start and one loss.** Ann carries 151, and loses her only game to Cy, who goes from 101 to 131. Ann leads on 136, with no win.
4. **A barred player's carried start blocks new limits.** Bo carries 81 and is barred before he plays. A shortest start of 85 is refused, though the lowest start in the table is 86. The refusal names nobody, and after the first challenge the box can't be unticked. This bears on the open question in NOTES.md.

## 2027-01-08, a second review, at commit 2aab287

The code is as it was, so the two bugs above still stand. This review looked elsewhere.

### What was tried
- Accounts, on the built server: withdrawing someone who's been challenged, barring someone who's invited, old links and codes, joining with a taken name or address, changing a password, two landlords demoting each other at once, a call from another site, and restarts with another ADMIN_EMAIL. The HTML of each screen showed a visitor or a newcomer no player, season or address.
- Size: a game of 6,000 turns, and a season of 5,000 games. Each query that was timed took under 20 ms.
- The data folder: cut short, emptied, with a byte changed, with a file missing, behind a link, and shared with a second server. A damaged one was refused. A journal that was cut short started with the games before the cut, and the log said so. out/backup wasn't tried.
- Screens left open: through a bar, a demotion, an expired session, both players pressing Rematch, and a season ending or opening.
- The tables' sorting, search and pages, with 31 regulars. Odd text in the keypad. Dark mode, and names in Hebrew, Arabic, Greek, Hindi and Turkish.

No bug turned up in scores, starts, access or saved data. The four below are minor.

### Bugs
1. **The league table can leave players out, with no sign of it.**
   - Input: there are 28 regulars, and 14 have played. Someone opens the season's table, and chooses 10 rows per page. The landlord ends the season while that's open.
   - Right answer: all 14 can be seen, on one page or two. README.md says that a season's table has everyone who has played.
   - What it did: it showed 10 rows, and the count and the page buttons had gone. The four who were missing were joint champions. A reload brought them back.
2. **A board that's left open can fade every line of the next season's history chart.**
   - Input: Cy picks Ann under "How the starts have moved", and leaves the board open, as on a screen behind the bar. The landlord ends Winter and opens Spring, and Cy beats Bo.
   - Right answer: both lines are drawn in full, since nobody on that chart is picked.
   - What it did: in Chromium both were faded, about as pale as the grid. No name was shown as picked, and Ann had no button to unpick. A reload mended it.
3. **Two regulars can have Turkish names that differ only in capitals.**
   - Input: one regular is `Işık`, and another renames themselves `IŞIK`. Or one is `İpek`, and another takes `ipek`.
   - Right answer: both are refused. NOTES.md says that nobody takes a name that differs from another only in capitals.
   - What it did: both were saved. `STRAUSS` beside `Strauß` was rightly refused.
4. **Searching the results for a finish as it's shown finds nothing.**
   - Input: Ann wins with 101, ending on the Bull, so her result reads "101 on Bull". Search the results for `101 on Bull`, or `on Bull`.
   - Right answer: her game is listed, since those are the words in its row.
   - What it did: it listed no games. `101 Bull` and `bull` both found it.

### For the owner to decide
Each of these was seen, and breaks no rule in SPEC.md, README.md or NOTES.md.

1. **A barred landlord can come back by an invitation that they sent earlier.** Mo, a landlord, invites a second address as a landlord. Lee bars Mo. The link still works, and the new account bars Lee. The invitation is listed under People, but nothing there says that Mo sent it. Should barring or demoting a landlord end their unused invitations?
2. **A late "Let in" demotes a landlord.** Lee presses it for a newcomer, on a slow connection. Before it arrives, Mo makes that person a landlord. They end up a regular. Should it be refused if their role has changed, as a renaming is if their name has?
3. **"Ask to stop" takes one press, and has no undo.** It asks no question, and has no button to withdraw it. Until the next turn or take-back, the opponent may call the game off, and by NOTES.md that includes a game that they've just lost. Should it ask first?
4. **A regular can be called "You".** When they win, the loser's screen says "You won", above "Confirm the result". Should that name be refused?
5. **From the 17th player on, the history chart repeats its lines.** The 17th has the same color and dashes as the first. Picking a name still tells them apart.
