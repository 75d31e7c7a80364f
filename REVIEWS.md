# Reviews

## 2027-01-09, at 65be851: no bug found

What I tried, on the built program:
- **6,000 random playoffs** of 2 to 16 teams, in one bracket or up to eight conferences, with byes, reseeding, sites, shared cities, and chances of 0% and 100%. Each had a night of results and undos, good and bad. All 68,008 tables had the verdicts and chances of a model that I wrote for this review, and the same lines were refused. Each night's last report was a fresh run's, byte for byte, in text and CSV.
- **Odd text:** 20,000 damaged files, both examples cut at every byte, a byte order mark, CR LF, bytes that aren't UTF-8, and city names in other cases and with their accents typed apart. Nothing panicked.
- **Size:** 6,000 more sixteen-team brackets, an undo that 14 results depend on, 20,000 undos in one night, a file of six million lines, a 1 MB name and a 50 MB line. None took a second.
- **Files and pipes:** a link, a pipe, a folder, a file overwritten during `--follow`, a line that arrives in halves, closed input, a full disk, and the program piped into itself.

### For the owner to decide
README.md or NOTES.md allows each of these, but they could hurt. The examples use examples/six.txt.
1. **One city can be counted as two, with no warning.** If two hosts are in `St. John's` and `St. John’s`, the report doesn't say `at least 2 games`, so a crew could be missing. The same goes for `Aydın` and `AYDIN`, for a plain and a no-break hyphen, and for names that look just alike but differ by U+200C, U+200D or U+FE0F. Should these be merged, or refused?
2. **A round whose site was left out loses its reseeding.** `round Semifinals at reseed` is a fixed round in a city called `reseed`. Nomads at Herons is still 60%, but Pilots at Comets goes from 40% to impossible. Should that site be refused, as a round of that name is?
3. **A forgotten `%` turns 1% into 100%.** `chance Nomads beats Pilots 1` is taken as 100%, where `2` is refused. Should a bare `1` be refused?
4. **A restart loses the night.** `--follow` saves nothing, so its results are gone, and a file's result that was undone is back. Is that what you want?
5. **A name can be a formula in the CSV.** A team called `=1+1` is written as it is, and a spreadsheet may run it. That matters if the file comes from someone else.
6. **An undo can be refused,** as NOTES.md asks about. After Pilots beats Nomads, Yetis beats Otters and Comets beats Pilots, `undo Pilots beats Nomads` is a bad line until the last of those is undone. I think that's the safe choice.

## 2027-01-09, at 17ec3a6: no bug found

A second review, which looked where the first didn't. I ran built programs, and didn't check what README.md calls proved.
- **Near misses:** 100,000 files, most with a word or line dropped, doubled, moved or changed, and with names such as `beats`, `city` and `#1`. The program refused the same ones as a reader that I wrote from README.md and NOTES.md, and gave the rest the report of a tidied copy. That reader left it to the program to say whether a result's game was certain.
- **Unicode:** every code point in a name, and 20,495 pairs of spellings that differ by case or normal form. Nothing panicked, and names matched just when README.md says.
- **Extremes, and text against CSV:** 2,000 playoffs with nights of results, names of up to 9,000 characters, strengths from 5e-324 to 1.7e308, and chances such as `-0` and `1e-320`. All 3.1 million lines of text agreed with their CSV rows, every chance was from 0 to 1, and the matchups' columns lined up.
- **Other builds:** on those playoffs the release build printed the same bytes. So did the program from before `undo`, and for a single bracket, the one from before conferences.
- **The terminal and the system:** typing at a terminal, Ctrl-D within a line, stopping and resuming, signals, non-blocking pipes, stalled readers, closed or full standard error, a file size limit, and odd file names and options. A run that wasn't killed lost no output without saying so.
- **Time and memory:** the slowest of 500 sixteen-team formats took under 2 ms for a whole night, including starting the program. Five formats took the same time as before `undo`, within 0.02 ms. Memory stayed under 1 MB through 100,000 undos.

### For the owner to decide
These go on from the six above. None breaks SPEC.md, README.md or NOTES.md. The examples use examples/six.txt.

7. **A `#` in a round's name can drop its reseeding, with no warning.** With `round Round #2 reseed` for the semifinals, all from `#2` on is a comment. The round is fixed, and Pilots at Comets goes from 40% to impossible. Should a comment that begins with `#` and a digit be refused?
8. **Curly quotes make another city.** A mail or a word processor may turn `city "LA"` into `city “LA”`. If another host has `city LA`, the report lists both as certain, and doesn't say `at least 2 games`. This is item 1 by another road. Should a word that begins with a curly quote be refused?
9. **Filtering the CSV on `games` = 1 misses the busiest cities.** New York is certain of both Wild Card games, so its only row for that round has `games` = 2, even with `--all`. Adding up a city's chances gives 1 expected game there, and not 2. Should the CSV have the rows for fewer games too?
10. **Three messages can send you the wrong way.** Each time the line is rightly refused.
    - With `--follow`, `Undo Pilots beats Nomads` gets `expected conference, team, round, chance or result, not Undo`. That leaves out `undo`, and four of the five words aren't allowed there.
    - With Pilots renamed `"Red Sox"`, a refused undo says `first undo Comets beats Red Sox`. Typed as shown, that's refused for its missing quotes.
    - If the second of two files joined by `cat` begins with a byte order mark, its first line gets `expected … or result, not result`, with the mark unseen.
