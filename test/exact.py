#!/usr/bin/env python3
"""Compares the built program, with its real vector code, with a model that uses exact fractions.

The model plays out every history, and keeps a team's line in the bracket as a number. Playoffs
have from 2 to 16 teams, with conferences or without, and each is checked before any result and
again after every one: the CSV's entries and their order, and the labels that the other report gives
them. Results have to give the same table from the file as from --follow, and so do those that
remain after an undo.
"""
import csv
import io
import itertools
import os
import random
import subprocess
from collections import Counter, defaultdict, namedtuple
from fractions import Fraction

# `homes` has each team's conference, and `ranks` its rank. Either may be empty.
Playoff = namedtuple("Playoff", "cities rounds chances homes ranks", defaults=([], []))


def draw_one(lines, byes, reseed, seed_of):
    """Takes {team: line}, and returns the lines after any reseeding, the byes and the games."""
    if reseed:
        lines = {team: seed_of(team) for team in lines}
    order = sorted(lines, key=lines.get)
    playing = order[byes:]
    games = [sorted((playing[i], playing[-1 - i]), key=seed_of) for i in range(len(playing) // 2)]
    return lines, order[:byes], games


def draw(playoff, lines, byes, reseed):
    """The same, for each conference while it has several teams, and then for their champions."""
    homes, count = playoff.homes, len(set(playoff.homes))
    if not homes:
        return draw_one(lines, byes, reseed, int)
    if len(lines) <= count:
        if len(lines) == count:
            lines = {team: homes[team] for team in lines}
        return draw_one(lines, byes, reseed, playoff.ranks.__getitem__ if playoff.ranks else int)
    after, resting, games = {}, [], []
    for home in range(count):
        own = draw_one({t: line for t, line in lines.items() if homes[t] == home}, byes, reseed, int)
        after, resting, games = {**after, **own[0]}, resting + own[1], games + own[2]
    return after, resting, games


def advance(lines, byes, games, winners):
    after = {team: lines[team] for team in byes}
    after.update({winner: min(lines[a], lines[b]) for winner, (a, b) in zip(winners, games)})
    return after


def model(playoff, results):
    """Returns the verdict and chance of each event that can happen, by its CSV cells."""
    cities, rounds, chances, homes, _ = playoff
    visits, ways, totals = Counter(), Counter(), defaultdict(Fraction)

    def note(chance, kind, name="", team="", opponent="", city="", games="", winner=""):
        key = (kind, name, team, opponent, city, games, winner)
        ways[key] += 1
        totals[key] += chance

    def play(index, lines, chance):
        if len(lines) == len(set(homes)):
            visits["conference_champion"] += 1
            for team in lines:
                note(chance, "conference_champion", team=f"T{team}")
        if index == len(rounds):
            visits["champion"] += 1
            note(chance, "champion", team=f"T{next(iter(lines))}")
            return
        name, (bye_count, reseed, site) = f"R{index}", rounds[index]
        visits[name] += 1
        lines, byes, games = draw(playoff, lines, bye_count, reseed)
        for team in byes:
            note(chance, "bye", name, f"T{team}")
        hosted, choices = Counter(), []
        for a, b in games:
            city = site or cities[a]
            hosted[city] += 1
            known = a if (a, b) in results else b if (b, a) in results else None
            winner = "" if known is None else f"T{known}"
            note(chance, "matchup", name, f"T{a}", f"T{b}", city, winner=winner)
            note(chance, "city", name, city=city, games=str(hosted[city]))
            choices.append([(known, 1)] if winner else [(a, chances[a, b]), (b, chances[b, a])])
        for picks in itertools.product(*choices):
            onward = chance
            for _, factor in picks:
                onward *= factor
            play(index + 1, advance(lines, byes, games, [team for team, _ in picks]), onward)

    play(0, {team: team for team in range(len(cities))}, Fraction(1))
    certain = {key for key in ways if ways[key] == visits[key[1] or key[0]]}
    return {key: ("certain" if key in certain else "possible", totals[key]) for key in ways}


def is_in_text(row, expected):
    """In text, a city that's certain of three games has no lines for one or two."""
    if row[0] != "city":
        return True
    verdict, _ = expected.get((*row[:5], str(int(row[5]) + 1), ""), ("impossible", 0))
    return verdict != "certain"


def label(verdict, chance):
    """A chance counts to twelve places, and halves go up."""
    chance = round(chance, 12)
    if verdict == "certain":
        return verdict
    if chance < Fraction("0.001"):
        return "<0.1%"
    if chance > Fraction("0.999"):
        return ">99.9%"
    tenths = int(1000 * chance + Fraction(1, 2))
    return f"{tenths // 10}.{tenths % 10}%"


def rank(row, cities):
    """Sorts a section's rows with the likeliest first, and ties in the order of seeds."""
    kind, _, team, opponent, city, games, _, verdict, chance = row[:9]
    if kind == "city":
        seeds = [(cities + [city]).index(city), int(games)]
    else:
        seeds = [int(name[1:]) for name in (team, opponent) if name]
    return verdict != "certain", -Fraction(chance), seeds


def any_playoff(teams, rng, reseeds=None, percents=None):
    rounds, left = [], teams
    while left > 1:
        games = left // 2 if reseeds or rng.random() < 0.6 else rng.randint(1, left // 2)
        reseed = reseeds[len(rounds)] if reseeds else rng.random() < 0.5
        rounds.append((left - 2 * games, reseed, rng.choice([None, None, None, "C0", "Site"])))
        left -= games
    chances = {}
    for a, b in itertools.combinations(range(teams), 2):
        chances[a, b] = Fraction(rng.choice(percents or [0, 100, *rng.sample(range(100), 8)])) / 100
        chances[b, a] = 1 - chances[a, b]
    spread = rng.choice([3, 1000])
    return Playoff([f"C{rng.randrange(spread)}" for _ in range(teams)], rounds, chances)


def any_conferences(count, size, rng, is_ranked):
    cities, _, chances, _, _ = any_playoff(count * size, rng)
    finals = any_playoff(count, rng).rounds
    if not is_ranked:
        finals = [(byes, False, site or "C1") for byes, _, site in finals]
    homes = [team // size for team in range(count * size)]
    ranks = rng.sample(range(1, 1000), count * size) if is_ranked else []
    return Playoff(cities, any_playoff(size, rng).rounds + finals, chances, homes, ranks)


def conference_of(row, playoff):
    homes = {playoff.homes[int(name[1:])] for name in row[2:4] if name}
    return f"K{homes.pop()}" if len(homes) == 1 else ""


def any_history(playoff, rng):
    results, lines = [], {team: team for team in range(len(playoff[0]))}
    for bye_count, reseed, _ in playoff[1]:
        lines, byes, games = draw(playoff, lines, bye_count, reseed)
        played = [tuple(rng.sample(game, 2)) for game in games]
        lines = advance(lines, byes, games, [winner for winner, _ in played])
        results += rng.sample(played, len(played))
    return results


def file_text(playoff):
    cities, rounds, chances, homes, ranks = playoff
    lines = [f"conference K{home}" for home in sorted(set(homes))]
    for team, city in enumerate(cities):
        seed = homes[: team + 1].count(homes[team]) if homes else team + 1
        options = f" conference K{homes[team]}" if homes else ""
        options += f" rank {ranks[team]}" if ranks else ""
        lines.append(f"team {seed} T{team} city {city}{options}")
    for index, (byes, reseed, site) in enumerate(rounds):
        options = (" reseed" if reseed else "") + (f" at {site}" if site else "")
        lines.append(f"round R{index} byes {byes}{options}")
    for (a, b), chance in chances.items():
        if a > b:
            lines.append(f"chance T{a} beats T{b} {float(100 * chance):g}%")
    return "\n".join(lines)


def follow(results, *flags):
    feed = "".join(f"result T{winner} beats T{loser}\n" for winner, loser in results)
    command = [os.environ["PROGRAM"], "bracket", "--follow", *flags]
    return subprocess.run(command, input=feed, stdout=subprocess.PIPE, text=True, check=True).stdout


def from_file(playoff, results):
    """Returns the CSV for a file that has the results in it, in any order."""
    lines = [f"result T{winner} beats T{loser}" for winner, loser in results]
    random.Random(len(lines)).shuffle(lines)
    text = "\n".join([file_text(playoff), *lines])
    command = [os.environ["PROGRAM"], "-", "--csv"]
    return subprocess.run(command, input=text, stdout=subprocess.PIPE, text=True, check=True).stdout


def check(playoff, results):
    with open("bracket", "w") as file:
        file.write(file_text(playoff))
    tables, reports = follow(results, "--csv").split("\n\n"), follow(results).split("\n===")
    assert len(tables) == len(reports) == len(results) + 1
    for count, (table, report) in enumerate(zip(tables, reports)):
        context = (file_text(playoff), results[:count])
        assert from_file(playoff, results[:count]).splitlines() == table.splitlines(), context
        expected = model(playoff, results[:count])
        rows = list(csv.reader(io.StringIO(table)))[1:]
        assert sorted(tuple(row[:7]) for row in rows) == sorted(expected), context
        labels = [line.split()[0] for line in report.splitlines()[1:] if line.startswith(" ")]
        assert labels == [
            label(*expected[tuple(row[:7])]) for row in rows if is_in_text(row, expected)
        ], context
        for row in rows:
            verdict, chance = expected[tuple(row[:7])]
            assert row[7] == verdict and abs(float(row[8]) - chance) < 1e-12, (row, context)
            assert row[9:] == ([conference_of(row, playoff)] if playoff.homes else []), context
        for a, b in zip(rows, rows[1:]):
            if a[0] == b[0] == "conference_champion" and a[9] != b[9]:
                assert a[9] < b[9], (a, b, context)
                continue
            assert a[:2] != b[:2] or rank(a, playoff[0]) < rank(b, playoff[0]), (a, b, context)


def check_undo(playoff, history, rng):
    """Enters and takes back results at random, starting with some in the file. A line has to be
    taken just when a file with the results that it would leave is, and give that file's report."""
    flags = rng.choice([[], ["--csv"]]) + rng.choice([[], ["--all"]])

    def run(results, *more, feed=""):
        lines = [f"result T{winner} beats T{loser}" for winner, loser in results]
        with open("night", "w") as file:
            file.write("\n".join([file_text(playoff), *rng.sample(lines, len(lines))]))
        command = [os.environ["PROGRAM"], "night", *flags, *more]
        return subprocess.run(command, input=feed, capture_output=True, text=True)

    start = results = history[: rng.randint(0, len(history))]
    feed, expected, bad_lines = "", run(start).stdout, []
    for line in range(1, 31):
        game = rng.choice(history)
        game = game[::-1] if rng.random() < 0.1 else game
        is_undo, names = game in results, f"T{game[0]} beats T{game[1]}"
        feed += f"{'undo' if is_undo else 'result'} {names}\n"
        after = [other for other in results if other != game] if is_undo else results + [game]
        fresh = run(after)
        if fresh.returncode == 1:
            bad_lines.append(line)
            continue
        heading = "" if "--csv" in flags else f"=== {'Undone: ' * is_undo}{names} ===\n\n"
        results, expected = after, f"{expected}\n{heading}{fresh.stdout}"
    night, context = run(start, "--follow", feed=feed), (file_text(playoff), start, feed, flags)
    assert night.stdout == expected and night.returncode == bool(bad_lines), context
    assert [int(error.split(":")[2]) for error in night.stderr.splitlines()] == bad_lines, context


rng = random.Random(1)
playoffs = [any_playoff(teams, rng) for teams in [*range(2, 17), *list(range(4, 13)) * 4]]
playoffs += [any_playoff(16, rng, [False, second, True, False]) for second in (False, True)]
playoffs.append(any_playoff(16, rng, [False] * 4))
for each in playoffs:
    check(each, any_history(each, rng))

# With few different chances, entries often tie, or fall just where the printed number changes.
for percents in (["65"], ["35", "50", "90"], ["0.1", "50", "99.9", "100"]):
    for teams in list(range(2, 11)) * 2:
        each = any_playoff(teams, rng, percents=percents)
        check(each, any_history(each, rng))

# Every number and size of conferences that's allowed.
for count in range(2, 9):
    for size in range(2, 16 // count + 1):
        each = any_conferences(count, size, rng, is_ranked=(count + size) % 3 != 1)
        check(each, any_history(each, rng))

# A night of mistakes, in those playoffs and in every number and size of conferences.
for count in range(2, 9):
    for size in range(2, 16 // count + 1):
        playoffs += [any_conferences(count, size, rng, is_ranked) for is_ranked in (False, True)]
for each in playoffs:
    check_undo(each, any_history(each, rng), rng)
