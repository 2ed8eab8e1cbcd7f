# Notes

## Rules that must always hold

### Who may see and do what
- A **visitor** can only join, sign in or reset a password.
- A **newcomer** has joined, and sees only their own account until a landlord lets them in.
- A **regular** sees every player's name, game and start, and plays their own games.
- A **landlord** is a regular who also runs the pub. Only a landlord lets people in, sees email addresses, renames someone else, or opens, changes or ends a season. A landlord can close any open game, even another landlord's, by confirming it or calling it off, so a season can always be ended.
- Barring or demoting a landlord withdraws, for good, every unused invitation that's theirs, whatever its role, and frees its name and address. An invitation belongs to whoever sent it last, even if its name or role has since been changed under People. README.md says which older ones have no sender.
- Anyone can change their own name, and a renaming changes nothing else. Nobody takes or is given a name that counts as the same as someone else's. Only visible letters, with their accents and vowel signs, and digits tell names apart. Capitals don't, and I, İ, ı and i count as one letter.

### Games
- A game begins from each player's current start, and only once the person challenged has accepted.
- Nobody is in two games at once, so a win always counts before the winner's next game.
- Players take turns, and each enters only their own.
- Nobody goes below zero. A turn that would scores nothing, and play passes on.
- The first player on exactly zero has won, and nobody throws after that.
- A total and its double are one turn. If it's sent twice it counts once, even if the copy names another double.
- Only the latest turn can be taken back, double and all, by whoever threw it or a landlord who isn't playing. Once a turn has been followed by another, it's final, even if that other is taken back.
- Only the loser or a landlord can confirm a game, and only once it's won.
- Once a game is accepted, calling it off takes one player to ask and the other to agree, or else a landlord who hasn't lost it. A request to stop lapses at the next turn or take-back.
- A game that's confirmed or called off never changes.

### Finishing
- Whether each player needs a double is settled when the challenge is made, from their start and the season's finish. It never changes after that.
- Whoever needs a double wins only by a turn that three darts can score, ending on the double that's recorded. Reaching zero any other way is a bust, and so is a turn that would leave them on 1.
- Every suggested way out would win the game for that player.

### Starts and seasons
- From a season's first challenge on, a start changes only when that player's game is confirmed, and once for each game. So that challenge, even if it's withdrawn, fixes the opening start and the choice to carry starts over.
- A win raises a start and a loss lowers it, by the steps and within the limits that apply when the game is confirmed.
- Every start is within its season's limits, even a carried one or a barred player's. Opening or changing a season is refused if it would leave someone outside them, going by the starts that people are on now.
- One season runs at a time. It can't end while a game is open, and once it has ended it never changes.
- A season that carries starts over takes them from the latest earlier season that has a confirmed game, however many empty ones have come since. Whoever played one in it begins on the start that they ended it on, which is then their start in every way. Everyone else begins on the opening start, and nothing but starts is carried.
- The champion is whoever has the longest start when the season ends, and several may share the title. Nobody has a place, leads or wins without a confirmed game in that season, whatever start they carried over.
- Data that an earlier build saved opens with every start, name and ended season's result as it was.

## Other rules

### People
- A name needs at least one visible letter or digit, and can have no character that controls how text is drawn. It's shown as it was typed. The digits are 0 to 9 in any script, so ², ① and Ⅷ don't count, and an accent counts only if the last thing drawn before it is a letter.
- A landlord can rename anyone under People, even another landlord, a newcomer, or someone who's invited or barred, unless the name has changed since the edit began. The old name is free at once, and every screen shows the new one, in ended seasons too.
- Someone who is barred keeps their games and their place. Any game that they're in stays open for a landlord to settle, as does one with someone whose invitation is withdrawn, who is then shown as "Someone who left".
- Barring someone who's invited ends their link, even once the bar is lifted. They stay listed as invited, and can be invited again.

### Games
- The challenger says who throws first. In a rematch, which is offered only while that challenge would be allowed, the loser does.
- A move is refused if the game has moved on since the caller's screen showed it.
- Either player or a landlord can call off a challenge that hasn't been accepted.
- Nobody can ask to stop while a request stands, and a landlord asks only in a game that they've lost.
- A turn's total has to be one that three darts can score, so 179 is refused.
- Turns and challenges have no limit. A landlord can bar whoever abuses that.

### Finishing
- A season finishes on any dart, on a double for everyone, or on a double for starts from a given one upward, which is from 2 to 9,999. That can be changed mid-season. A start of 1 never needs a double.
- The doubles are D1 to D20, and the Bull, which scores 50. One is possible if at most two darts can score the rest of the total.
- Someone who needs a double, and enters just what's left, says which possible double they hit, or "no double". If none is possible, as on 159, they aren't asked. Their turn is refused if that answer is missing, or if it names a double that's impossible or doesn't reach exactly zero. A "no double" that wasn't asked for makes no difference.
- Someone who needs no double may be left on 1. Their turn is refused if it comes with any answer, even "no double".
- A player who needs a double is told why each bust was one. Their suggested way out ends on a double, in as few darts as possible. Among those it prefers to set up with singles and trebles, which don't include the 25, and then not to end on the Bull.

### Seasons
- A start can be from 1 to 9,999, and a step from 1 to 999.
- The first season suggests finishing on any dart, and neither offers nor accepts carrying starts over. A later one suggests the last season's limits, finish and choice to carry.
- An edit to a season is refused if it clashes with a newer one.
- Until a season's first challenge, correcting its opening start leaves carried starts alone.
- The board and the season's screen name the season that starts were carried from, and no screen then says that everyone began on the opening start. If none was carried, no screen says that any were. While the box is ticked, the landlord's form names that season, or says that there are no starts to carry.

### Figures and charts
- Only confirmed games count. An average counts a bust as a turn that scored nothing, and a best finish is a player's highest winning turn that season, with or without a double.
- The results and the history chart put games in the order of their challenges, however late they're confirmed.
- A player's bar on the board and their line on the history chart begin from the start that they began the season on. If new limits leave that start out, the bar is cut off at the end of its track.
- A player has no line until they've played, and it then keeps its color and dashes for that season. Lines fade only while a name on that chart is shown as picked, and a new season begins with none picked, even on a board that was left open.
- On a game's screen, each round's two turns are chalked level with each other.

### Data from earlier builds
- A season or a game from before there were finishes goes by any dart, and a season from before starts could be carried carries none.
- A season that was saved as carrying starts from an empty one goes on carrying none. Until its first challenge, saving it unticked and then ticked again carries them by today's rule.
- A saved name stays even if it would now be refused. Its owner can still be renamed or barred.
