# Reviews

## 2027-01-08, at 35f67c6 (after `restore`)

**No bug was found.**

### What was tried, on the built server
- **Answers.** About 48,000 random requests on 80 sites, with restarts and full servers, against a separate model that asks only whether the observations could all be true. Every verdict, year and number agreed, and the cited lines alone were enough for each. Repeats and earlier pages stayed the same across withdrawals and restores.
- **Text.** Keywords as names, descriptions that look like `more` lines, other scripts, control characters, odd numbers, made-up pages, and the longest tag, description and datagram.
- **Races.** Twelve tablets sent 13,600 changes, each from two addresses, through ten kills and stops. Every copy got the first reply, and no loop formed.
- **The data folder.** Older folders, a link, a second server, writes that fail, and a journal that was cut short, damaged, deleted or replaced in use. Copying over the files of a running server is only noticed at the next start, which refuses the folder.
- **Size.** A sequence of 99,000 layers, 99,990 finds in one layer, 49,999 restores of one observation, and floods. The slowest request took 1 s, and the sequence needed 72 MB.

### For the owner to decide
Each follows from a rule or gap that README.md or NOTES.md names, but could hurt a user. The worst are first.

1. **Two observations on one line can be taken as one, with no warning.**
   - `record 1 holds coin from AD 330 and pot from 100` is recorded. `date 1` then says `not-before 100`, and `record 1 formed by 200 per map` is accepted despite the coin.
   - `record 2 formed by 1900 per map and formed by 79 per Pliny` leaves `span 2` at `not-after 1900`.
   - `d record 3 formed by 79 per Pliny e record 3 above 4`, two requests joined by a space, is recorded with the second as part of the source.
2. **A journal that's cut short loses confirmed observations, and their numbers are used again.** With 50 recorded, the server killed and `state.1` cut to half of its text, it opened with 17. The next `record` got #18, which is already on a paper sheet. Nothing was logged when the cut fell between two changes. A folder from a clean stop is refused instead.
3. **Recovering from a runaway tablet needs a larger `--rate` too,** which README.md's steps don't say. With 99,000 observations, one address gets 2 requests a second at the default. At that pace, reading `list` would take 15 minutes, and withdrawing them all over 13 hours. With `--rate` and `--share` at their largest, those took 46 s and 9 s. The slowness outlasts the cleanup: with just 3 observations left standing, an address gets 1 request a second.
4. **A very fast flood on a very large site loses other tablets' datagrams.** With 99,000 layers and one address sending `span 50000` 10,000 times a second, 26 of 100 questions from other addresses got no reply. At 2,000 a second all were answered. It isn't counted as a bug, since tablets send again, and a trench radio is unlikely to carry so much.
5. **A full server takes a mistaken withdrawal, but not its undo.** With `--max-changes 1`, `record 1 above 2` and `withdraw 1` succeed, and `restore 1` gets `full` until a restart raises the limit. The ticket asks for this.
6. **Both open questions in NOTES.md behave as described.** If `5 above 6` is withdrawn and `6 above 5` recorded, restoring the first is `refused`. And restoring an older folder's `coin from 3300` gives `not-before 3300` again, with no warning.

## 2027-01-08, at 629aab4 (a second look, at the same code)

**No bug was found.** This review went where the one above didn't, and that one's six points still stand.

### What was tried, on the built server
- **Several busy addresses.** Two to six floods at once, a tablet that records finds during a flood, and a flood while writes fail. Thirty tablets that ask together, and send again after 2 s, were all answered within 4 s on a branching site of 60,000 observations.
- **Kills while the journal is being rewritten.** There were 31, over four sites of 90,000 finds. Nothing confirmed was lost, and every copy got its first reply.
- **Going between builds.** Folders of 60,000 observations went from the builds at eca8e92 and 970041f to this one and back, after both stops and kills. Nothing was lost. After a `restore` the older build refused the folder, and this one still opened it.
- **Short of resources.** A disk that hangs for 40 s, and memory limits of 32 and 64 MB. With no limit, 100,000 finds with the longest names and descriptions needed 151 MB to list and withdraw.
- **Addresses.** IPv6, listening on every interface and being asked at a second address, and a port that's in use.
- **Text.** Other ways to write a year, invisible characters, an empty datagram, and the largest numbers and pages.

### For the owner to decide
The worst are first.

1. **A few floods at once can hold everyone up for minutes, even after they stop.** At the default flags, three addresses each sent `q span 10000` 100 times a second for 20 s, on one sequence of 20,000 layers with a `formed by` at the top and a find at the bottom. A fourth sent `compare x y` once a second.
   - In three runs it got 6 to 10 of its 20 replies, and the slowest took 38 to 77 s. With 99,000 layers and `span 49500`, the server was still working through the backlog 200 s after the floods had stopped.
   - Two floods were sometimes enough: the slowest reply took from 1 s to 149 s. With one flood it took 0.1 s, and with three at `--share 25` it took 2 s.
   - README.md speaks only of one flood, and of waiting "a few seconds". This isn't counted as a bug, since each address stays within the share that it was given, and it took a very deep site. On a branching site of 20,000 observations, four floods delayed a reply by only 1.3 s.
2. **A full stop after a layer's name makes another layer, with no warning.** `record 1 above 2.` and `record 2 above 1` are both recorded, so the contradiction is missed. Likewise, after `record 5 above 6-9`, `compare 5 7` is `unknown (0)`. Names may have `.` and `-`, and needn't be declared.
3. **One tablet that sends again can silence all questions while the disk hangs.** Its copies of a single `record 2 above 3` each count toward README.md's 64 waiting changes. `list` was answered after 61 copies, and not after 71. Once the disk came back, all 80 copies got `recorded #2`.
4. **A server that's short of memory doesn't tell the student why.** With `STET_MEMORY=64M` and 85,000 long finds, `list` gets no reply, and some changes get `not-confirmed`. Only the log gives the cause. Nothing confirmed was lost, and smaller questions and a withdrawal still worked.
