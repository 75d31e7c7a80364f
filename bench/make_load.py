"""Writes a load to time the command on: python3 bench/make_load.py FOLDER [RUNS]

Each run follows one four-round playoff from its first game to its champion. It has a bracket in
N.txt and its results in N.in, and FOLDER/run.sh makes every run with $PROGRAM. Half of the brackets
have sixteen teams, and the rest have twelve or fourteen, with byes. Four in five are reseeded.
"""
import itertools
import pathlib
import random
import sys

NAMES = """Comets Herons Nomads Yetis Otters Pilots Lions Rams Bears Falcons Mariners Thunderbirds
Wolves Foxes Rockets Pioneers Sharks Giants Knights Owls Cyclones Stallions""".split()
NAMES += ["Red Hawks", "Blue Jays", "Golden Eagles"]
CITIES = """Chicago Houston Omaha Portland Detroit Denver Boston Austin Seattle Miami Atlanta Dallas
Phoenix Minneapolis Philadelphia Montréal""".split()
CITIES += ["New York", "Los Angeles", "San Francisco", "Kansas City"]
ROUNDS = ["Wild Card", "Quarterfinals", "Semifinals", "Final"]


def word(name):
    return f'"{name}"' if " " in name else name


def bracket(names, is_reseeded, rng):
    cities = rng.sample(CITIES, len(names))
    for _ in range(rng.randint(1, 3)):
        guest, owner = rng.sample(range(len(names)), 2)
        cities[guest] = cities[owner]
    for team, name in enumerate(names):
        yield f"team {team + 1} {word(name)} city {word(cities[team])}"
    for index, name in enumerate(ROUNDS):
        byes = f" byes {16 - len(names)}" if index == 0 and len(names) < 16 else ""
        site = ' at "Las Vegas"' if index == 3 else ""
        yield f"round {word(name)}{byes}{' reseed' if is_reseeded else ''}{site}"
    form = rng.choice(["{:.0%}", "{:.1%}", "{:.3f}"])
    for a, b in itertools.combinations(range(len(names)), 2):
        chance = min(0.5 + 0.02 * (b - a) + rng.uniform(-0.15, 0.15), 0.97)
        yield f"chance {word(names[a])} beats {word(names[b])} {form.format(chance)}"


def results(names, is_reseeded, rng):
    lineup, byes = list(range(len(names))), 16 - len(names)
    while len(lineup) > 1:
        if is_reseeded:
            lineup.sort()
        playing = lineup[byes:]
        games = [rng.sample([playing[i], playing[-1 - i]], 2) for i in range(len(playing) // 2)]
        lineup, byes = lineup[:byes] + [winner for winner, _ in games], 0
        for winner, loser in rng.sample(games, len(games)):
            yield f"result {word(names[winner])} beats {word(names[loser])}"


def main(folder, runs="2000"):
    folder, rng, commands = pathlib.Path(folder), random.Random(1), ['cd "$(dirname "$0")"']
    folder.mkdir(parents=True, exist_ok=True)
    for run in range(int(runs)):
        names = rng.sample(NAMES, [16, 12, 16, 14][run // 2 % 4])
        for suffix, lines in (("txt", bracket), ("in", results)):
            text = "".join(f"{line}\n" for line in lines(names, run % 5 != 4, rng))
            (folder / f"{run}.{suffix}").write_text(text, encoding="utf-8")
        commands.append(f'"$PROGRAM" {run}.txt --follow{" --csv" * (run % 2)} < {run}.in')
    (folder / "run.sh").write_text("\n".join(commands) + "\n")


main(*sys.argv[1:])
