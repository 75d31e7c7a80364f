# Reseeded Playoff Odds

`odds` works out who may play whom, and where, in a knockout playoff of up to sixteen seeded teams, in one bracket or in conferences. It lists every draw that each round can have, so its chances aren't estimates, and it updates them as results arrive. Following a sixteen-team bracket through all of its results takes under a millisecond.

    stet build -o tmp/odds
    tmp/odds examples/six.txt

Part of what that prints:

    Semifinals: matchups
         60.0%  (3) Nomads  at (2) Herons  in Houston
         40.0%  (6) Pilots  at (1) Comets  in Chicago
         36.0%  (4) Yetis   at (1) Comets  in Chicago
         24.0%  (5) Otters  at (1) Comets  in Chicago
         24.0%  (4) Yetis   at (2) Herons  in Houston
         16.0%  (5) Otters  at (2) Herons  in Houston

    Semifinals: host cities
       certain  Chicago
       certain  Houston

A matchup or a city that isn't listed is impossible. Something that's only very likely or very unlikely is shown as `>99.9%` or `<0.1%`. A city's chance is that of having at least one of the round's games, and it gets further lines if it may have more.

To update the odds, add `result` lines to the file and run it again, or send them to `--follow`:

    echo 'result Pilots beats Nomads' | tmp/odds examples/six.txt --follow

With `--follow`, the line `undo TEAM beats TEAM` takes back that result, so that either team may be given the win. It needn't be the latest, and may have come from the file, which isn't changed. Names, quotes and comments work as on a `result` line. A new report follows, headed `=== Undone: Pilots beats Nomads ===` in text, and it's just what a file with the remaining results would give.

An `undo` is a bad line if that result isn't among those entered, and the message is `no such result`. It's also one if a later result's game would no longer be certain without it, as a final wouldn't be without its semifinals. The message then lists the results to take back first, in order, with quotes around the names that need them. In the file, `undo` is a mistake.

| Option | What it does |
|-|-|
| `--follow` | Goes on to read `result` and `undo` lines from standard input, and prints a new report after each. A bad line is reported and skipped. The file isn't changed. |
| `--all` | Also lists what's impossible. |
| `--csv` | Prints `kind,round,team,opponent,city,games,winner,verdict,chance`, where the kind is `matchup`, `bye`, `city`, `conference_champion` or `champion`. A city has a row for each number of `games` from 1 to the most that it may have, with the chance of at least that many. A file with conferences gets a last column, `conference`, which is empty for a city or a matchup across conferences. |

A file of `-` means standard input. The exit code is 1 for a mistake in the bracket or in any result or `undo`, 2 for a wrong option or unreadable input, and 3 if output was lost.

## The bracket file
Put straight quotes (`"`) around a name that has spaces, even no-break ones. A line is refused if a word begins with `“`, `”` or `„` (U+201C, U+201D or U+201E), though they're allowed later in a word, inside straight quotes and in comments. Single quotes are part of a name, so `'LA'` and `LA` are two cities.

A word that begins with `#` starts a comment. A `round` line is refused if its comment begins with `#` and then straight away a digit from 0 to 9, so write `"Round #2"` for a name and `# 2 games` for a comment. Any line is refused if its comment has more text after a CR or another line break (U+2028, U+2029, U+0085, a vertical tab or a form feed), since an editor may show that as another line. One byte order mark at the start of any line is ignored, here and with `--follow`, so files may be joined. The order of the rounds counts, and so does that of the conferences. Other lines may be in any order.

| Line | Meaning |
|-|-|
| `conference NAME` | Declares a conference, as described below. |
| `team SEED NAME city CITY [strength NUMBER] [conference NAME] [rank NUMBER]` | Seeds run from 1, the best. A team of strength 3 beats one of strength 1 three times in four. The options may be in any order. |
| `round NAME [byes COUNT] [reseed] [at CITY]` | The top COUNT teams sit out, and the rest meet top against bottom. With `reseed`, teams are ranked by seed. Without it, each winner keeps its place in the bracket. The better seed hosts, unless `at` gives a site. The name comes first, and neither it nor the site can be `reseed`. |
| `chance TEAM beats TEAM 64%` | Overrides the strengths for that pair. `0.64` works too, so `1` is 100%. Each pair needs this, or two strengths. |
| `result TEAM beats TEAM` | A game that has been played. The bracket and the other results have to make that game certain. |

Names of teams, rounds, conferences and cities are all matched by one rule, and printed as they're written:
- Soft hyphens, zero-width spaces, word joiners and byte order marks (U+00AD, U+200B, U+2060 and U+FEFF) are left out.
- Any run of spaces, of any kind, then counts as one plain space, and those at either end are ignored. A name with nothing left is blank, and is refused.
- Case doesn't matter, and nor does whether an accented letter is typed as one character or two.

Nothing else is merged. `LosAngeles` and `Los Angeles` are two cities, whose games aren't added up. So are `Montreal` and `Montréal`, and `İzmir` and `İZMİR`.

### Conferences
examples/conferences.txt has two conferences of three. A file that declares any needs two or more, with equally many teams: at least two each, and sixteen at most in all. Every team names its conference, and seeds run from 1 within each. No two teams in the file may share a name.

Each round is played inside every conference, with `byes` for each, until they have one team left apiece. Those champions play the remaining rounds as one bracket. They start on lines in the order of the conferences, `reseed` orders them by rank, and the better rank hosts unless the round has a site.

A rank is a place in the whole league's standings, from 1, the best, to 999. Ranks may have gaps but no ties, and have no say inside a conference. Either every team has one or none does, and they're required if any of the champions' rounds is reseeded or has no site. Without them, the earlier conference's team is shown as the host.

In the report a team reads `(East 1) Comets`, a city's games add up across conferences, and each conference has a section such as `East champion`. One conference's results may run rounds ahead of another's.

## How it works
A round's teams are the sixteen bytes of one vector. For each way that its games can go, one shuffle squeezes out the losers, a bitonic sorting network reseeds the rest, and a fixed shuffle seats them for the next round (src/rows.stet and src/pairing.stet). Outcomes that reach the same draw are merged (src/outcomes.stet), and then added up (src/odds.stet). A result only changes the rounds after its own, so only those are listed again. An `undo` starts from the bracket with no results, and enters the others as it would a file's.

Most of the work is in the last three rounds, which have code of their own while they have no byes or results. The sixteen endings of a quarterfinal are squeezed, sorted and paired at once, one in each lane (src/quarterfinals.stet). The semifinals and the final leave too few teams to need a vector.

Each conference is such a bracket by itself (src/pool.stet), so nothing outside it can change its odds, even in the last digit. The champions' bracket is one more, whose seeds are the ranks. It starts from every lineup of champions that's still possible (src/league.stet). A city's games in a round are then added up across the conferences (src/odds.stet).

To time it on 2,000 playoffs, each followed to its champion:

    python3 bench/make_load.py tmp/load
    time PROGRAM=$PWD/tmp/odds sh tmp/load/run.sh > /dev/null

## What's proved, and what's tested
The proofs cover who may meet whom, and what's called certain or impossible. **The chances are only tested, and so are reading the input and printing the report.**

A *draw* is one way that a round's games and byes can be set. A *bracket* is a file with no conferences, one conference, or the champions' rounds, where ranks stand for seeds. A *verdict* is certain, possible or impossible.

Proved, for every bracket that has been read and any results, in any run that doesn't crash:
- **Draws.** Each round has every draw that the rules and the results allow, whatever its chance, and no other. It always has at least one.
- **Everyone plays once.** In each round of a bracket, each team that's still in has exactly one game or bye, and nobody else has any. The better seed is the host.
- **Byes.** A round's number of byes is accepted just when it leaves at least one game and no odd team over.
- **Results.** A bracket takes a result just when its game is in every draw of some round and doesn't have the opposite result. It replaces no other result. The winner is in every draw of the next round, and the loser is in no later draw.
- **No result is skipped silently.** Each `result` line that's read is entered for the teams that it names, or else the line or its file is refused.
- **Undo.** An `undo` line that isn't refused takes back the result that it names, and no other result comes or goes. A bracket only refuses an undo if that result wasn't entered, or if other results depend on it.
- **A line that `--follow` refuses changes nothing.**
- **The bracket stays as it was** when results are entered, from the file or with `--follow`, and when one is taken back. That covers the teams, each seed's starting line, the rounds and the win chances. With conferences, all that changes is who may reach the champions' rounds.
- **Verdicts.** A matchup, a bye, a champion or a city's number of games is certain just when it's in every draw of its round, and impossible just when it's in none. A city's games are added up across conferences.
- **What's listed.** Every report, including those of `--follow`, covers each round and each champion, with those verdicts. Whatever it leaves out is impossible, except that the text report skips the smaller numbers of games for a city that's certain of more, which is only tested. In text, a label reads `certain` or `impossible` just when that's the verdict, however the chance rounds.
- **Order.** In each section, what's certain is first and what's impossible is last. In between, the likeliest is first.
- **Conferences.** Teams from different conferences can only meet in the champions' rounds, and only if each may have won its own. Those rounds start with every combination of possible champions, in the order of the conferences, and with no other.
- **A conference's own verdicts,** for its matchups, byes and champion, are those of its bracket by itself. Only results between its own teams affect them.

To check what these mean, read src/rules.stet, which says in plain steps how a round is played by hand. Then read src/verdicts.stet, src/conference_rules.stet and the claims in src/playoff.stet, src/league.stet and src/bracket_file.stet.

Only tested:
- **The chances.** Each round's add up to one within 10⁻¹², from `chance` lines or from strengths. In CSV, a city's add up to the games that it can expect. A plain version (src/plain.tests) has to give the same draws, once each and in the same order, and the same chances and refusals, on 2 to 16 teams. With conferences, the chances are compared with a plain version that plays them all in one draw, and each conference's CSV rows with those of a file of its own, to the last digit.
- **That the report after an `undo` is a fresh run's,** byte for byte, and that the `undo` is refused just when that run would be. The built program is compared with fresh runs on random nights of results and undos. The results that a refusal lists are compared with the plain version's, and taken back in that order. With odd names, they're typed back as they're shown.
- **That the bracket is the one that the file describes.** That includes each round's byes and reseeding, the seeds, the conferences and the ranks. It's tested by examples, and the shortcuts for reading are compared with the plain way on generated lines.
- **Passing `result` and `undo` lines to the bracket:** that every line is read, that a good one is never refused, that a bad one gets the right message, and that a `result` line adds or drops no other result.
- **Where games are played:** each team's city, each round's site, which of them are the same city, and how it's spelled. The proofs about cities take those as given.
- **Which names match.** Generated brackets give the same chances and verdicts with every name respelled.
- **Printing:** that each entry gets its line in turn, the order of ties and of sections, names, numbers and winners, who's shown as the host of an impossible matchup, all of the CSV's text, and that what's impossible is listed with `--all` and not without. Both reports are compared byte for byte with a plain version's after every result (src/plain_report.tests).
- **The built program,** which test/exact.py compares with a second model, in exact fractions, on brackets of 2 to 16 teams and on every number and size of conferences, after every result. That covers the percentages and their order, and results from a file as well as from `--follow`.

Checked on every run: each round is played by the survivors of the one before, the last leaves one team, and no bracket starts with a team twice. So are the indexes and counts that the compiler can't prove safe. Only tests show that none of those checks fails.
