# Notes

## Open questions about the spec
None.

## Rules that must always hold
1. In each round, every team that's still in plays exactly once or has a bye, and no team that's out comes back.
2. The pairings are the ones that I'd get by hand, which is what the plain version does.
3. The chances of the ways that a round can turn out add up to one, within rounding.
4. A matchup or a city is called certain or impossible only because of the bracket's rules and the results that I entered. A win chance never does it, not even 0% or 100%, and nor does rounding.
5. A result that I entered holds in every outcome until I take that very one back. A result or an `undo` that's refused changes nothing.
6. Respelling a name in any of the ways that match changes no chance and no verdict.
7. Teams from different conferences never meet until both have won their conferences.
8. A conference's own matchups, byes and champion have the chances and verdicts that a file of its own would give, to the last digit, whatever the ranks and the other conferences' chances or results.
9. After a result is taken back, the report is just what a fresh run would print for a file with the results that remain.
10. Entering a result or taking one back leaves the bracket as it was: its teams, their starting lines, its rounds and its win chances.
11. In CSV, a city's chances for a round add up to the number of games that it can expect, within rounding.

## Other rules
- A bracket has at least two teams, its seeds have no gaps or ties, every round has a game, and the last round leaves one champion.
- A file has one bracket, or else two or more conferences of the same size, each with its own seeds. Each round is played inside every conference until it has a champion, and the champions play the remaining rounds as one bracket.
- The champions start on lines in the order of the conferences, and there ranks do what seeds do elsewhere. Ranks are required if one of the champions' rounds is reseeded or has no site, even a reseeded final.
- With conferences, "the order of seeds" is by conference and then seed.
- A round's byes go to the best seeds left if it's reseeded, and to the top lines of the bracket if it isn't. A bye can't be given to a team by name.
- A round that isn't reseeded is the usual fixed bracket: a winner takes the better of its game's two lines, and the top line meets the bottom one.
- The better seed hosts, even in a fixed bracket, unless the round has a site of its own.
- No two teams, rounds or conferences have names that match, and a city keeps its first spelling, going by the teams' seeds and then by the rounds.
- A round's name or site can't match `reseed`, in quotes or not, since that's a round whose name or site was left out. A team, or a team's city, may be called that.
- A name can't hold a control character, not even a tab or a CR in quotes, and one in quotes can't hold a quote.
- A line ends with LF or CR LF. Outside a comment, a CR alone counts as a space. In a comment, a CR, U+2028, U+2029, U+0085, a vertical tab and a form feed are line breaks. Only spaces of any kind, tabs and more of them may follow one, or else the whole line is refused.
- A `#` inside a word starts no comment.
- A pair of teams has one chance, wherever and whenever they meet, and at most one `chance` line, in either direction. A pair needs a chance even after one of them is out, and so does one from two conferences.
- A result is refused until the other results make its game certain, since a mistyped name would otherwise knock out teams that never lost.
- A result that's repeated is ignored, and `--follow` prints nothing for it. The opposite result is refused, so a wrong one has to be taken back first, by `undo` or by editing the file.
- An `undo` is refused if another result's game would no longer be certain without it. The message lists every such result, with the latest round first, which is an order that they can be taken back in. A later result whose game stays certain is kept.
- An `undo` that names one team twice gets `no such result`. In the file, `undo` gets the message for any unknown first word.
- With `--follow`, any first word but `result` or `undo` gets `expected result or undo`, whatever the other words are. A line that can't be split into words, as with a curly or unclosed quote, is refused for that first.
- `--follow` doesn't hold on to a result that came too early. It has to be sent again.
- `--follow` may print several reports together if their results arrived together, but prints them all before it waits for input or reports a bad line.
- Any mistake in the file stops the run before anything is printed, and only one is reported.
- A chance is rounded to twelve places, as the CSV shows it, and its percentage is made from that, with halves going up.
- Entries are listed with the likeliest first, and those that tie to twelve places are in the order of seeds. Games that have been played stay in the report, with their winners.
- A city or a site that's certain of several games has no lines for fewer in text. In CSV it has a row for each number from 1, and they stand together, with the fewest games first. `--all` lists every city in the file for every round, but not the numbers of games that a possible host can't reach.
- In CSV, a matchup's `team` is the one that would host if the round had no site, and a city's `games` means at least that many. A `possible` entry may have a chance of 0 or 1, so only the verdict says what's settled. Names are written as they are, even one that a spreadsheet would take for a formula. With `--follow`, a blank line comes between tables.
