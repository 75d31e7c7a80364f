# Reviews

## 2027-01-09, at 65be851: no bug found

What I tried, on the built program:
- **6,000 random playoffs** of 2 to 16 teams, in one bracket or up to eight conferences, with byes, reseeding, sites, shared cities, and chances of 0% and 100%. Each had a night of results and undos, good and bad. All 68,008 tables had the verdicts and chances of a model that I wrote for this review, and the same lines were refused. Each night's last report was a fresh run's, byte for byte, in text and CSV.
- **Odd text:** 20,000 damaged files, both examples cut at every byte, a byte order mark, CR LF, bytes that aren't UTF-8, and city names in other cases and with their accents typed apart. Nothing panicked.
- **Size:** 6,000 more sixteen-team brackets, an undo that 14 results depend on, 20,000 undos in one night, a file of six million lines, a 1 MB name and a 50 MB line. None took a second.
- **Files and pipes:** a link, a pipe, a folder, a file overwritten during `--follow`, a line that arrives in halves, closed input, a full disk, and the program piped into itself.

### For the owner to decide
README.md or NOTES.md allows each of these, but they could hurt. The examples use examples/six.txt.
1. **One city can be counted as two, with no warning.** If two hosts are in `St. John's` and `St. John’s`, the report doesn't say `at least 2 games`, so a crew could be missing. The same goes for `Aydın` and `AYDIN`, for a plain and a no-break hyphen, and for names that look just alike but differ by U+200C, U+200D or U+FE0F. Should these be merged, or refused?
2. **A round whose site was left out loses its reseeding.** `round Semifinals at reseed` is a fixed round in a city called `reseed`. Nomads at Herons is still 60%, but Pilots at Comets goes from 40% to impossible. Should that site be refused, as a round of that name is?
3. **A forgotten `%` turns 1% into 100%.** `chance Nomads beats Pilots 1` is taken as 100%, where `2` is refused. Should a bare `1` be refused?
4. **A restart loses the night.** `--follow` saves nothing, so its results are gone, and a file's result that was undone is back. Is that what you want?
5. **A name can be a formula in the CSV.** A team called `=1+1` is written as it is, and a spreadsheet may run it. That matters if the file comes from someone else.
6. **An undo can be refused,** as NOTES.md asks about. After Pilots beats Nomads, Yetis beats Otters and Comets beats Pilots, `undo Pilots beats Nomads` is a bad line until the last of those is undone. I think that's the safe choice.
