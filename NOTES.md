# Notes

## Rules that must always hold

### Who may see and do what
- A **visitor** can only join, sign in or reset a password.
- A **newcomer** has joined, and sees only their own account until the landlord lets them in.
- A **regular** sees every player's name, game and start, and plays their own games.
- A **landlord** is a regular who also runs the seasons, lets people in, and can confirm, call off or take back the latest turn of anyone else's game, even another landlord's.
- A landlord can close any open game, by confirming it or calling it off, so a season can always be ended.
- Only a landlord sees email addresses.
- An invitation lets nobody in once its sender has been barred or demoted. README.md says which older ones that leaves out.
- Nobody takes a name that counts as the same as someone else's. Only visible letters, with their accents and vowel signs, and digits tell names apart. Capitals don't, and I, İ, ı and i count as one letter.
- Anyone can change their own name. Only a landlord changes someone else's, and doing so changes nothing else.

### Games
- A game begins from each player's current start, and only once the person challenged has accepted.
- Nobody is in two games at once, so a win always counts before the winner's next game.
- Players take turns, and each enters only their own.
- Nobody goes below zero. A turn that would scores nothing, and play passes on.
- The first player on exactly zero has won, and nobody throws after that.
- A turn that's sent twice counts once, even if the copy names another double.
- Only the latest turn can be taken back, by whoever threw it or a landlord who isn't playing. Nobody takes back their opponent's turn.
- Once a turn has been followed by another, it's final, for a landlord too.
- Only the loser or the landlord can confirm a game, and only once it's won.
- Once a game is accepted, calling it off takes both players or a landlord, who may be playing in it.
- Nobody who has lost a game calls it off unless the winner has asked to, not even a landlord.
- A request to call a game off lapses at the next turn or take-back.
- A game that's confirmed or called off never changes.

### Finishing
- Whether each player needs a double is settled when the challenge is made, from their start and the season's finish. It never changes after that.
- Whoever needs a double is never left on 1. A turn that would leave them there is a bust.
- They win only by a turn that three darts can score, ending on the double that's recorded. Reaching zero any other way is a bust.
- A total and its double are one turn, saved together and taken back together.
- Every suggested way out would win the game for that player.

### Starts and seasons
- From a season's first challenge on, a start changes only when that player's game is confirmed, and once for each game.
- A win raises a start by the landlord's step, and a loss lowers it, as far as the limits allow.
- Every start is within its season's limits, even a carried one. So opening or changing a season is refused if it would leave one outside, even if that player is barred.
- Only the landlord opens a season, sets its limits and its finish, chooses whether it carries starts over, or ends it.
- One season runs at a time, and one that has ended never changes. Carrying its starts over changes nothing in it.
- A season with no confirmed game makes no difference to the starts that a new season carries over.
- Data that's already saved opens with every start, name and ended season's result as it was.
- The champion is whoever has the longest start when the season ends. If several have it, they share the title.
- Nobody leads or wins a season without a confirmed game in it, whatever start they carried over.

## Other rules
- A turn's total has to be one that three darts can score, so 179 is refused.
- A season finishes on any dart, on a double for everyone, or on a double for starts from a given one upward, which is from 2 to 9,999. A start of 1 never needs a double.
- The first season suggests any dart, and a later one suggests the last season's finish. It can be changed mid-season.
- Seasons and games that were saved before there were finishes go by any dart.
- The doubles are D1 to D20, and the Bull, which scores 50. One is possible if at most two darts can score the rest of the total.
- Someone who needs a double, and enters just what's left, says which possible double they hit, or "no double". If none is possible, as on 159, they aren't asked.
- A turn is refused if that answer is missing, or if it names a double that's impossible or doesn't reach exactly zero. A "no double" that wasn't asked for makes no difference to the turn.
- Someone who needs no double may be left on 1. Their turn is refused if it comes with any answer, even "no double".
- The game's screen says why each bust was one, for a player who needs a double. Each round's two turns are chalked level with each other.
- Their suggested way out ends on a double, in as few darts as possible. Among those it prefers to set up with singles and trebles, which don't include the 25, and then not to end on the Bull.
- A best finish is a player's highest winning turn in that season's confirmed games, with or without a double.
- Turns and challenges have no limit. The landlord can bar whoever abuses that.
- Barring or demoting a landlord withdraws every unused invitation that they sent, whatever its role, and frees its name and address. Lifting the bar, or making them a landlord again, brings none back.
- An invitation that was sent again belongs to whoever sent it last. Changing its role or its name under People doesn't change whose it is.
- A player's name has to have at least one visible letter or digit, and no character that controls how text is drawn. It's shown as it was typed.
- The digits are 0 to 9 in any script, so ², ① and Ⅷ don't count. An accent counts only if the last thing drawn before it is a letter.
- A name that's already saved stays, even if it would now be refused. Its owner can still be renamed or barred.
- A newcomer may learn that a name is taken.
- A landlord can rename anyone under People, even another landlord, a newcomer, or someone who's invited or barred. The usual rules for names apply.
- That edit is refused if the name is no longer the one that the landlord began from.
- An old name is free at once, and every screen shows the new one, in ended seasons too.
- If a season carries starts over, they come from the latest earlier season that has a confirmed game. Whoever played one in it begins on the start that they ended it on. Everyone else begins on the opening start, as all do in any other season.
- A season that was saved as carrying starts from an empty one goes on carrying none. Until its first challenge, saving it unticked and then ticked again carries them by the rule above.
- A carried start is the player's start in every way. Nothing else is carried, and they have no place until they've played a confirmed game.
- The opening start and the choice to carry starts over can be corrected until the season's first challenge, even one that's withdrawn. Correcting the opening start leaves carried starts alone.
- The first season doesn't offer to carry starts over, and refuses to. A later one suggests the last season's choice. Seasons that were saved before there was a choice carry nothing.
- The board and the season's screen name the season that starts were carried from, and no screen then says that everyone began on the opening start. If none was carried, no screen says that any were, even if the box is ticked.
- While the box is ticked, the landlord's form names the season that it carries starts from, or says that there are none to carry.
- A player's bar on the board and their line on the history chart begin from the start that they began the season on. They have no line until they've played.
- New limits only have to fit the starts that people are on now. If they leave out the one that a bar begins from, it's cut off at the end of its track.
- A game moves starts by the limits that apply when it's confirmed, even if they've only just changed.
- A season can't end while a game is open.
- A start can be from 1 to 9,999, and a step from 1 to 999.
- An average counts a bust as a turn that scored nothing, and only confirmed games count.
- The results and the history chart put games in the order of their challenges, however late they're confirmed.
- Once a player has a line on the history chart, it keeps its color and dashes for that season.
- Lines on the history chart fade only while a name on that chart is shown as picked. A new season begins with none picked, even on a board that was left open.
- Either player or the landlord can call off a challenge that hasn't been accepted.
- A landlord asks to stop only in a game that they've lost. Nobody can ask while a request stands.
- Someone who is barred keeps their games and their place. Any game that they're in stays open for the landlord to settle.
- The challenger says who throws first. In a rematch, the loser does.
- A confirmed game offers its players a rematch only while that challenge would be allowed.
