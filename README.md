# Reseeded Playoff Odds

`odds` works out who may play whom, and where, in a knockout playoff of up to sixteen seeded teams. It lists every draw that each round can have, so its chances aren't estimates, and it updates them as results arrive. Following a sixteen-team bracket through all of its results takes under a millisecond.

    stet build -o tmp/odds
    tmp/odds examples/six.txt

Part of what that prints:

    Semifinals: matchups
         60.0%  (3) Nomads  at (2) Herons  in Houston
         40.0%  (6) Pilots  at (1) Comets  in Chicago
         36.0%  (4) Yetis   at (1) Comets  in Chicago
         24.0%  (5) Otters  at (1) Comets  in Chicago
         24.0%  (4) Yetis   at (2) Herons  in Houston
         16.0%  (5) Otters  at (2) Herons  in Houston

    Semifinals: host cities
       certain  Chicago
       certain  Houston

A matchup or a city that isn't listed is impossible. Something that's only very likely or very unlikely is shown as `>99.9%` or `<0.1%`. A city's chance is that of having at least one of the round's games, and it gets further lines if it may have more.

To update the odds, add `result` lines to the file and run it again, or send them to `--follow`:

    echo 'result Pilots beats Nomads' | tmp/odds examples/six.txt --follow

| Option | What it does |
|-|-|
| `--follow` | Goes on to read `result` lines from standard input, and prints a new report after each. A bad line is reported and skipped. The file isn't changed. |
| `--all` | Also lists what's impossible. |
| `--csv` | Prints `kind,round,team,opponent,city,games,winner,verdict,chance`, where the kind is `matchup`, `bye`, `city` or `champion`. |

A file of `-` means standard input. The exit code is 1 for a mistake in the bracket or in any result, 2 for a wrong option or unreadable input, and 3 if output was lost.

## The bracket file
Put quotes around a name that has spaces. `#` starts a comment. Rounds are played in the order that they're listed, and other lines may be in any order.

| Line | Meaning |
|-|-|
| `team SEED NAME city CITY [strength NUMBER]` | Seeds run from 1, the best. A team of strength 3 beats one of strength 1 three times in four. |
| `round NAME [byes COUNT] [reseed] [at CITY]` | The top COUNT teams sit out, and the rest meet top against bottom. With `reseed`, teams are ranked by seed. Without it, each winner keeps its place in the bracket. The better seed hosts, unless `at` gives a site. |
| `chance TEAM beats TEAM 64%` | Overrides the strengths for that pair. `0.64` works too. Each pair needs this, or two strengths. |
| `result TEAM beats TEAM` | A game that has been played. The bracket and the other results have to make that game certain. |

## How it works
A round's teams are the sixteen bytes of one vector. For each way that its games can go, one shuffle squeezes out the losers, a bitonic sorting network reseeds the rest, and a fixed shuffle seats them for the next round (src/rows.stet and src/pairing.stet). Outcomes that reach the same draw are merged (src/outcomes.stet), and then added up (src/odds.stet). A result only changes the rounds after its own, so only those are listed again.

Most of the work is in the last three rounds, which have code of their own while they have no byes or results. The sixteen endings of a quarterfinal are squeezed, sorted and paired at once, one in each lane (src/quarterfinals.stet). The semifinals and the final leave too few teams to need a vector.

To time it on 2,000 playoffs, each followed to its champion:

    python3 bench/make_load.py tmp/load
    time PROGRAM=$PWD/tmp/odds sh tmp/load/run.sh > /dev/null

## What's proved, and what's tested
Proved, for every input:
- The general code for a round squeezes, reseeds and pairs correctly:
  - Squeezing keeps each bye and each game's winner, in their order, and nobody else.
  - Reseeding puts the teams in order, and loses or doubles none.
  - Pairing gives the byes to the top teams, and seats the rest top against bottom, with the better seed as host.
- The quarterfinals' own code keeps each game's winner, pairs them as a fixed bracket does, and sorts them with none lost or doubled. Seating the sorted teams is only tested, and so is the code for the semifinals and the final.
- A matchup's verdict is certain just when it's in every draw that was listed for its round, and impossible just when it's in none, whatever their chances. Listing the draws, and printing the verdict, are only tested.
- A round's byes pass their check just when they leave at least one game and no odd team over.
- Entering a result changes nothing if it's refused, and otherwise records that result and no other. Which results are refused is only tested.

Tested against a plain version that plays out every history (src/plain.tests): each round's draws and their chances, the odds and verdicts of matchups, byes and cities, and which results are refused. Both reports are compared byte for byte with a plain version's after every result (src/plain_report.tests). Tests also check that each round's chances add up to one within 10⁻¹², that every survivor has exactly one seat, and that win chances never change which draws are listed. test/exact.py compares the built program with a second model, in exact fractions, on brackets of 2 to 16 teams after every result. Reading the file is tested by examples, and its shortcuts are compared with the plain way on generated lines.

Checked on every run: each round is played by the survivors of the one before, and the last leaves one team.
