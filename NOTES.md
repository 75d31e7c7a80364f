# Notes

## Open questions about the spec
None.

## Rules that must always hold
1. In each round, every team that's still in plays exactly once or has a bye, and no team that's out comes back.
2. The pairings are the ones that I'd get by hand, which is what the plain version does.
3. The chances of the ways that a round can turn out add up to one, within rounding.
4. A matchup or a city is called certain or impossible only because of the bracket's rules and the results that I entered. A win chance never does it, not even 0% or 100%, and nor does rounding.
5. A result that I entered holds in every outcome until I take that very one back. A result or an `undo` that's refused changes nothing.
6. Respelling a name in any of the ways that match changes no chance and no verdict.
7. Teams from different conferences never meet until both have won their conferences.
8. A conference's own matchups, byes and champion have the chances and verdicts that a file of its own would give, to the last digit, whatever the ranks and the other conferences' chances or results.
9. After a result is taken back, the report is just what a fresh run would print for a file with the results that remain.
10. Entering a result or taking one back leaves the rest of the playoff as it was: its teams, their starting lines, its rounds and its win chances.
11. In CSV, a city's chances for a round add up to the number of games that it can expect, within rounding.

## Other rules
- A line ends with LF or CR LF. Outside a comment, a CR alone counts as a space, and a form feed is skipped if it comes before a word.
- A name can't hold a control character, not even a tab or a CR in quotes, and one in quotes can't hold a quote.
- A city keeps its first spelling, going by the order of seeds and then by the rounds.
- A pair of teams has one chance, wherever and whenever they meet, and at most one `chance` line, in either direction. A pair needs a chance even after one of them is out, and so does one from two conferences.
- Any mistake in the file stops the run before anything is printed, and only one is reported.
- A result that's repeated is ignored, and `--follow` prints nothing for it.
- `--follow` doesn't hold on to a result that came too early. It has to be sent again.
- With `--follow`, any first word but `result` or `undo` gets `expected result or undo`, whatever the other words are. A line that can't be split into words, as with a curly or unclosed quote, is refused for that first.
- `--follow` may print several reports together if their results arrived together, but prints them all before it waits for input or reports a bad line. In CSV, a blank line comes between them.
- A chance is rounded to twelve places, as the CSV shows it, and its percentage is made from that, with halves going up. Entries that tie to twelve places are in the order of seeds, which with conferences is by conference and then seed.
- A city or a site that's certain of several games has no lines for fewer in text. In CSV those rows stand together, with the fewest games first.
- `--all` lists every city in the file for every round, but not the numbers of games that a possible host can't reach.
- In CSV, a matchup's `team` is the one that would host if the round had no site. Names are written as they are, even one that a spreadsheet would take for a formula.
