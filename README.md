# Reseeded Playoff Odds

A broadcaster has to reserve crews for a playoff before anyone knows who will play, or where. That's hardest when the teams are *reseeded*, so that the best seed left meets the worst, because one upset can then change every game of the next round.

`odds` is a command that tells you the chance of every matchup, and the chance that each city hosts a game, in every round. It also tells you what's already certain or impossible, and it updates all of that as results arrive. It takes a knockout playoff of up to sixteen seeded teams. It works through every way that the games can go, so its chances aren't estimates.

Who may meet whom, and what's called certain or impossible, are proved. The chances are only tested, and so are reading the input and printing the report. [The last section](#whats-proved-and-whats-tested) has the details.

## An example
You describe the playoff in a *bracket file*. This one is examples/six.txt:

    team 1 Comets  city Chicago    strength 3
    team 2 Herons  city Houston    strength 2
    team 3 Nomads  city "New York" strength 2
    team 4 Yetis   city "New York" strength 1.5
    team 5 Otters  city Omaha      strength 1
    team 6 Pilots  city Portland   strength 1

    round "Wild Card" byes 2
    round Semifinals  reseed
    round Final       at "Las Vegas"

    chance Nomads beats Pilots 60%  # This overrides their strengths.

The top two seeds sit out the first round, the semifinals are reseeded, and the final is in Las Vegas. Build the command and run it, from the top of this project:

    stet build -o tmp/odds
    tmp/odds examples/six.txt

It prints this report:

    Wild Card: matchups
       certain  (6) Pilots  at (3) Nomads  in New York
       certain  (5) Otters  at (4) Yetis   in New York

    Wild Card: byes
       certain  (1) Comets
       certain  (2) Herons

    Wild Card: host cities
       certain  New York, at least 2 games

    Semifinals: matchups
         60.0%  (3) Nomads  at (2) Herons  in Houston
         40.0%  (6) Pilots  at (1) Comets  in Chicago
         36.0%  (4) Yetis   at (1) Comets  in Chicago
         24.0%  (5) Otters  at (1) Comets  in Chicago
         24.0%  (4) Yetis   at (2) Herons  in Houston
         16.0%  (5) Otters  at (2) Herons  in Houston

    Semifinals: host cities
       certain  Chicago
       certain  Houston

    Final: matchups
         39.3%  (2) Herons  vs (1) Comets  in Las Vegas
         21.0%  (3) Nomads  vs (1) Comets  in Las Vegas
          7.7%  (4) Yetis   vs (1) Comets  in Las Vegas
          6.1%  (6) Pilots  vs (2) Herons  in Las Vegas
          6.0%  (4) Yetis   vs (2) Herons  in Las Vegas
          6.0%  (4) Yetis   vs (3) Nomads  in Las Vegas
          4.0%  (5) Otters  vs (1) Comets  in Las Vegas
          3.0%  (5) Otters  vs (2) Herons  in Las Vegas
          3.0%  (5) Otters  vs (3) Nomads  in Las Vegas
          2.6%  (6) Pilots  vs (4) Yetis   in Las Vegas
          1.3%  (6) Pilots  vs (5) Otters  in Las Vegas

    Final: host cities
       certain  Las Vegas

    Champion
         44.3%  (1) Comets
         25.2%  (2) Herons
         13.8%  (3) Nomads
          9.3%  (4) Yetis
          3.7%  (6) Pilots
          3.7%  (5) Otters

So you need two crews in New York first, and then one each in Chicago and Houston, whoever wins.

A matchup or a city that isn't listed is impossible. Something that's only very likely or very unlikely is shown as `>99.9%` or `<0.1%`. A city's chance is that of having at least one of the round's games, and it gets further lines if it may have more.

### Entering a result
When a game has been played, add a `result` line to the file and run the command again, or send that line to `--follow`:

    echo 'result Pilots beats Nomads' | tmp/odds examples/six.txt --follow

That prints the report above, and then a new one, which begins like this:

    === Pilots beats Nomads ===

    Wild Card: matchups
       certain  (6) Pilots  at (3) Nomads  in New York  won by Pilots
       certain  (5) Otters  at (4) Yetis   in New York

    Wild Card: byes
       certain  (1) Comets
       certain  (2) Herons

    Wild Card: host cities
       certain  New York, at least 2 games

    Semifinals: matchups
       certain  (6) Pilots  at (1) Comets  in Chicago
         60.0%  (4) Yetis   at (2) Herons  in Houston
         40.0%  (5) Otters  at (2) Herons  in Houston

A game that has been played stays in the report, with its winner. A result is refused until its game is certain, since a mistyped name could otherwise knock out a team that never lost.

### Taking a result back
If you entered the wrong winner, the opposite result is refused, so first send `undo` with the same teams:

    printf 'result Pilots beats Nomads\nundo Pilots beats Nomads\n' | tmp/odds examples/six.txt --follow

That prints both of those reports, and then the first one again, under this heading:

    === Undone: Pilots beats Nomads ===

Either team may now be given the win. On a game night, run `tmp/odds examples/six.txt --follow` and type such lines as the games end. They aren't saved, so add the results to the file if you'll need them again.

## Options and exit codes
| Option | What it does |
|-|-|
| `--follow` | Goes on to read `result` and `undo` lines from standard input, and prints a new report after each. A bad line is reported and skipped. The file isn't changed. |
| `--all` | Also lists what's impossible. |
| `--csv` | Prints the report as a table, for a spreadsheet or another program. |

A file of `-` means standard input. The exit code is 1 for a mistake in the file or in any result or `undo`, 2 for a wrong option or unreadable input, and 3 if output was lost.

The CSV's columns are `kind,round,team,opponent,city,games,winner,verdict,chance`. The kind is `matchup`, `bye`, `city`, `conference_champion` or `champion`, and the *verdict* is `certain`, `possible` or `impossible`. A `possible` entry may have a chance of 0 or 1, so only the verdict says what's settled. A city has a row for each number of `games` from 1 to the most that it may have, with the chance of at least that many. A file with conferences gets a last column, `conference`, which is empty for a city or a matchup across conferences.

## The bracket file
Each line has one of these forms. Put straight quotes (`"`) around a name that has spaces. A word that begins with `#` starts a comment. The order of the rounds counts, and so does that of the conferences. Other lines may be in any order.

| Line | Meaning |
|-|-|
| `team SEED NAME city CITY [strength NUMBER] [conference NAME] [rank NUMBER]` | Seeds run from 1, the best, with no gaps or ties. A team of strength 3 beats one of strength 1 three times in four. The options may be in any order. |
| `round NAME [byes COUNT] [reseed] [at CITY]` | The top COUNT teams sit out, and the rest meet top against bottom. The better seed hosts, unless `at` gives a site. |
| `chance TEAM beats TEAM 64%` | Overrides the strengths for that pair. `0.64` works too, so `1` is 100%. Each pair needs this, or two strengths. |
| `result TEAM beats TEAM` | Gives the winner of a game that has been played. The rounds and the other results have to make that game certain. |
| `conference NAME` | Declares a conference, as described below. |

Picture the bracket as a column of numbered lines. The teams start on those in the order of their seeds, and each winner takes the better of its game's two lines. A round with `reseed` first puts the teams that are left in the order of their seeds again. A round without it keeps those lines, so an underdog may take over the top line and its bye, though it still doesn't host a better seed.

A playoff needs at least two teams. Every round has to have a game and leave no team without an opponent or a bye, and the last has to leave one champion.

### Conferences
A *playoff* is all that a file describes. Without conferences, it's a single *bracket*. With them, each conference is a bracket, and the rounds that their champions play are one more.

examples/conferences.txt has two conferences of three. A file that declares any needs two or more, with equally many teams: at least two each, and sixteen at most in all. Every team names its conference, and seeds run from 1 within each.

Each round is played inside every conference, with `byes` for each, until they have one team left apiece. Those champions play the remaining rounds as one bracket. They start on lines in the order of the conferences, `reseed` orders them by rank, and the better rank hosts unless the round has a site.

A rank is a place in the standings of all the teams, from 1, the best, to 999. Ranks may have gaps but no ties, and have no say inside a conference. Either every team has one or none does, and they're required if any of the champions' rounds is reseeded or has no site. Without them, the earlier conference's team is shown as the host.

In the report a team reads `(East 1) Comets`, a city's games add up across conferences, and each conference has a section such as `East champion`. One conference's results may run rounds ahead of another's.

## Fine points
### Undo
An `undo` needn't name the latest result, and may name one that came from the file. Names, quotes and comments work as on a `result` line. The report that follows is just what a file with the remaining results would give. In the file itself, `undo` is a mistake.

An `undo` is a bad line if that result isn't among those entered, and the message is `no such result`. It's also one if a later result's game would no longer be certain without it, as a final wouldn't be without its semifinals. The message then lists all the results to take back first, with the latest round first, and with quotes around the names that need them. A later result whose game stays certain is kept.

### Names
Names of teams, rounds, conferences and cities are all matched by one rule, and printed as they're written:
- Soft hyphens, zero-width spaces, word joiners and byte order marks (U+00AD, U+200B, U+2060 and U+FEFF) are left out.
- Any run of spaces, of any kind, then counts as one plain space, and those at either end are ignored. A name with nothing left is blank, and is refused.
- Case doesn't matter, and nor does whether an accented letter is typed as one character or two.

Nothing else is merged. `LosAngeles` and `Los Angeles` are two cities, whose games aren't added up. So are `Montreal` and `Montréal`, and `İzmir` and `İZMİR`.

No two teams, rounds or conferences may have names that match, even teams in different conferences. A round's name comes first on its line, and neither it nor the site can match `reseed`, in quotes or not. A team, or a team's city, may be called that.

### Quotes and comments
A name needs quotes if it has any kind of space, even a no-break one. A line is refused if a word begins with `“`, `”` or `„` (U+201C, U+201D or U+201E), though they're allowed later in a word, inside straight quotes and in comments. Single quotes are part of a name, so `'LA'` and `LA` are two cities.

A `round` line is refused if its comment begins with `#` and then straight away a digit from 0 to 9, so write `"Round #2"` for a name and `# 2 games` for a comment.

Any line is refused if its comment has more text after a CR or another line break (U+2028, U+2029, U+0085, a vertical tab or a form feed), since an editor may show that as another line. Only spaces, tabs and more such breaks may follow one.

One byte order mark at the start of any line is ignored, in the file and with `--follow`, so files may be joined.

## How it works
The program lists every *draw* that each round can have. A draw is one way that the round's games and byes can be set, such as Pilots at Comets with Yetis at Herons.

A round's teams are the sixteen bytes of one vector. For each way that its games can go, one shuffle squeezes out the losers, a bitonic sorting network reseeds the rest, and a fixed shuffle seats them for the next round (src/rows.stet and src/pairing.stet). Outcomes that reach the same draw are merged (src/outcomes.stet), and then added up (src/odds.stet). A result only changes the rounds after its own, so only those are listed again. An `undo` starts from the playoff with no results, and enters the others as it would a file's.

Most of the work is in the last three rounds, which have code of their own while they have no byes or results. The sixteen endings of a quarterfinal are squeezed, sorted and paired at once, one in each lane (src/quarterfinals.stet). The semifinals and the final leave too few teams to need a vector.

Each conference is a bracket by itself (src/bracket.stet and src/pool.stet), so nothing outside it can change its odds, even in the last digit. The champions' bracket is one more, whose seeds are the ranks. It starts from every lineup of champions that's still possible (src/playoff.stet). A city's games in a round are then added up across the conferences (src/odds.stet).

src/bracket_file.stet reads the file, and src/updates.stet applies the lines of `--follow`. src/forecast.stet lists what a report has to say, which src/report.stet prints as text and src/sheet.stet as CSV. Each module's tests are beside it, and those of the whole command are in src/command/, by subject.

Following a sixteen-team playoff through all of its results takes under a millisecond. To time it on 2,000 playoffs, each followed to its champion:

    python3 bench/make_load.py tmp/load
    time PROGRAM=$PWD/tmp/odds sh tmp/load/run.sh > /dev/null

## What's proved, and what's tested
The proofs cover who may meet whom, and what's called certain or impossible. **The chances are only tested, and so are reading the input and printing the report.** `stet prove` checks the proofs, and `stet test --scripts` runs the tests.

### Proved
These hold for every playoff that has been read, with any results, in any run that doesn't crash. In the champions' bracket, ranks stand for seeds. The claims are written in the terms of src/rules.stet, which says in plain steps how a round is played by hand, so read that first.

| Rule | What's proved | Where its claims are |
|-|-|-|
| **Draws** | Each round has every draw that the rules and the results allow, whatever its chance, and no other. It always has at least one. | `Bracket` in src/bracket.stet, and `Stage` in src/outcomes.stet |
| **Squeezing** | The shuffle that squeezes out a draw's losers keeps each team with a bye and each winner, in their order, and nobody else. | `squeezing_keeps_the_survivors` in src/pairing.stet |
| **Everyone plays once** | In each round of a bracket, each team that's still in has exactly one game or bye, and nobody else has any. The better seed is the host. | `stages_are_seated` in src/bracket.stet, and `everyone_starts` and `each_survivor_has_one_seat` in src/proofs/seating.stet |
| **Byes** | Once a round's number of byes has been read, it's accepted just when it leaves at least one game and no odd team over. | `shape_of` in src/bracket_file.stet |
| **Results** | A bracket takes a result just when its game is in every draw of some round and doesn't have the opposite result. It replaces no other result. | `Bracket.enter` in src/bracket.stet, and `Playoff.enter` in src/playoff.stet |
| **A result holds** | The winner is in every draw of its bracket's next round, and the loser is in none of its later draws. | `a_result_holds` in src/proofs/entered.stet |
| **No result is skipped silently** | Each line that has been read as a `result` is entered for the teams that it names, or else the line or its file is refused. | `enter_results` in src/bracket_file.stet, and `enter_line` in src/updates.stet |
| **Undo** | An `undo` line that isn't refused takes back the result that it names, and no other result comes or goes. A playoff only refuses an undo if that result wasn't entered, or if other results depend on it. | `enter_line` in src/updates.stet, and `Playoff.undo` in src/playoff.stet |
| **Refused lines** | A line that `--follow` refuses leaves the playoff and its results as they were. | `enter_line` in src/updates.stet |
| **The playoff's rules stay** | Entering a result, from the file or with `--follow`, or taking one back doesn't change the teams, each seed's starting line, the rounds or the win chances. With conferences, all that changes is who may reach the champions' rounds. | `enter_results` and `enter_line`, by way of `Playoff.has_the_rules_of` in src/playoff.stet |
| **Verdicts** | A matchup, a bye, a champion or a city's number of games is certain just when it's in every draw of its round, and impossible just when it's in none. A city's games are added up across conferences. | `Forecast.new` and `Forecast.update` in src/forecast.stet, in the terms of src/verdicts.stet, and `one_bracket_has_its_own_verdict` in src/proofs/across.stet |
| **What's listed** | Every report, including those of `--follow`, is printed from a list that covers each round and each champion, with those verdicts. Whatever that list leaves out is impossible. In text, a label reads `certain` or `impossible` just when that's the verdict, however the chance rounds. | `Printer.add_report` in src/main.stet, and `put_label` in src/report.stet |
| **Order** | In each section of that list, what's certain is first and what's impossible is last. In between, the likeliest is first. | `Forecast` in src/forecast.stet |
| **Conferences** | Teams from different conferences can only meet in the champions' rounds, and only if each may have won its own. Those rounds start with every combination of possible champions, in the order of the conferences, and with no other. | `conferences_meet_only_as_champions` in src/conference_rules.stet, and `Playoff` in src/playoff.stet |
| **A conference's own verdicts** | The verdicts on a conference's matchups, byes and champion are those of its bracket by itself. Only results between its own teams affect them. | `a_conference_has_its_own_verdicts` in src/conference_rules.stet, `topic_by_rules` in src/verdicts.stet for the champion, and `Playoff.enter` in src/playoff.stet |

### Only tested
- **The chances.** Each round's add up to one within 10⁻¹², from `chance` lines or from strengths. In CSV, a city's add up to the games that it can expect. A slow, plain version of the program (src/plain.tests) has to give the same draws, once each and in the same order, and the same chances and refusals, on 2 to 16 teams. With conferences, the chances are compared with a plain version that plays them all in one draw, and each conference's CSV rows with those of a file of its own, to the last digit.
- **That the report after an `undo` is a fresh run's,** byte for byte, and that the `undo` is refused just when that run would be. The built program is compared with fresh runs on random nights of results and undos. The results that a refusal lists are compared with the plain version's, and taken back in that order. With odd names, they're typed back as they're shown.
- **That the playoff is the one that the file describes.** That includes each round's byes and reseeding, the seeds, the conferences and the ranks. It's tested by examples, and the shortcuts for reading are compared with the plain way on generated lines.
- **Passing `result` and `undo` lines to the playoff:** that every line is read and passed on, that a good one is never refused, that a bad one gets the right message, and that a `result` line adds or drops no other result.
- **Where games are played:** each team's city, each round's site, which of them are the same city, and how it's spelled. The proofs about cities take those as given.
- **Which names match.** Generated playoffs give the same chances and verdicts with every name respelled.
- **Printing:** that each entry gets its line in turn, that the text skips the smaller numbers of games for a city that's certain of more, the order of ties and of sections, names, numbers and winners, who's shown as the host of an impossible matchup, all of the CSV's text, and that what's impossible is listed with `--all` and not without. Both reports are compared byte for byte with a plain version's after every result (src/plain_report.tests).
- **The built program,** which test/exact.py compares with a second model, in exact fractions, on single brackets of 2 to 16 teams and on every number and size of conferences, after every result. That covers the percentages and their order, and results from a file as well as from `--follow`.

### Checked on every run
The program checks as it runs that each round is played by the survivors of the one before, that the last leaves one team, and that no bracket starts with a team twice. It also checks the indexes and counts that the compiler can't prove safe. Only tests show that none of those checks fails.
