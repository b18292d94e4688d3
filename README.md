# Which Layer Came First

This is a UDP server for an excavation. Students record which layers lie above, cut or equal one another, what they found in them, and when some were already there. It answers which of two layers is older and between which years a layer formed, always with the evidence. It refuses an observation that would make a layer older than itself, or set the dates against the sequence.

## Try it

Build the server and start it. It runs until it's stopped, so give it a terminal of its own. The example needs an empty site, so this keeps the data in a new temporary folder.

    stet build
    tmp/main --listen 127.0.0.1:7070 --data "$(mktemp -d)"

In a second terminal, run bash and define `ask`, which sends one request and prints its reply.

    $ exec 3<>/dev/udp/127.0.0.1/7070
    $ ask() { echo "$*" >&3; timeout 2 dd bs=1200 count=1 status=none <&3; }

Each request begins with a *tag* that you make up, and its reply begins with the same tag. Here `ann-1` is Ann's first request, and `bo-1` is Bo's. They record four observations, and the server numbers them.

    $ ask ann-1 record 101 above 102
    ann-1: recorded #1
    $ ask ann-2 record 103 cuts 101
    ann-2: recorded #2
    $ ask bo-1 record 102 equals 205
    bo-1: recorded #3
    $ ask bo-2 record 205 holds coin of Constantine from 330
    bo-2: recorded #4

Ann asks whether 205 is older than 103, and how early 101 could have formed. The number in brackets says how many observations follow as evidence.

    $ ask ann-3 compare 205 103
    ann-3: older (3)
    #2 103 cuts 101
    #1 101 above 102
    #3 102 equals 205
    $ ask ann-4 date 101
    ann-4: not-before 330 (3)
    #1 101 above 102
    #3 102 equals 205
    #4 205 holds coin of Constantine from 330

Bo's next observation contradicts two others, so it's refused. He withdraws one of those, and 101 loses the date that rested on it.

    $ ask bo-3 record 205 above 101
    bo-3: refused (2)
    #1 101 above 102
    #3 102 equals 205
    $ ask bo-4 withdraw 3
    bo-4: withdrawn #3
    $ ask ann-5 date 101
    ann-5: unknown (0)

Cy records that 103 was there by the year 79. That gives the layers beneath it a latest year, and makes it older than the layer with the coin.

    $ ask cy-1 record 103 formed by 79 per Pliny
    cy-1: recorded #6
    $ ask cy-2 span 101
    cy-2: not-after 79 (2)
    #6 103 formed by 79 per Pliny
    #2 103 cuts 101
    $ ask cy-3 compare 103 205
    cy-3: older (2)
    #4 205 holds coin of Constantine from 330
    #6 103 formed by 79 per Pliny

Bo wants #3 back, but it would put the coin of 330 beneath the layer of 79. It can be restored once Cy's observation is withdrawn.

    $ ask bo-5 restore 3
    bo-5: refused (4)
    #4 205 holds coin of Constantine from 330
    #6 103 formed by 79 per Pliny
    #2 103 cuts 101
    #1 101 above 102
    $ ask cy-4 withdraw 6
    cy-4: withdrawn #6
    $ ask bo-6 restore 3
    bo-6: restored #3

## Requests and replies

A request is one datagram with one line of UTF-8 text, of up to 4,096 bytes. It begins with a tag, which is 1 to 64 of `A-Z a-z 0-9 - _ .`, and the reply begins with that tag and a colon. A datagram that's larger, or that doesn't begin with a tag, is ignored. A `record`, `withdraw` or `restore` is a *change*, and the other requests are *questions*. Anyone may record, withdraw or restore anything.

| After the tag | Reply |
|-|-|
| `record A above B`, `record A cuts B`, `record A equals B` | `recorded #N`, or `refused (COUNT)` and the conflicting chain. With no such chain, a clash of years is refused with the lines that `compare` gives |
| `record A holds FIND from YEAR` | `recorded #N`, or `refused (COUNT)` and A's latest lines if YEAR is after its latest year |
| `record A formed by YEAR per SOURCE` | `recorded #N`, or `refused (COUNT)` and A's earliest lines if YEAR is before its earliest year |
| `withdraw N` | `withdrawn #N`, or `missing #N` if there never was such an observation |
| `restore N` | `restored #N`, or `missing #N` if there never was such an observation. If it contradicts what stands by now, `refused (COUNT)` and the lines that a `record` of it would get |
| `compare A B` | Whether A is `older`, `younger`, `same` or `unknown`, then `(COUNT)` and the chain, or the lines that order them by their years |
| `date A` | `not-before YEAR (COUNT)` and A's earliest lines, or `unknown (0)` |
| `span A` | `between EARLIEST and LATEST (COUNT)`, with A's latest lines and then its earliest. With one end it's `not-before YEAR (COUNT)` or `not-after YEAR (COUNT)`, and with neither `unknown (0)` |
| `list`, `list A` | `observations (COUNT)` and those that stand, for the site or for A, in the order of their numbers |

COUNT observations follow, one on each line. A chain runs from the younger layer to the older.

A layer's name is 1 to 32 of `a-z 0-9 - _ . /`, and capitals make no difference. `above` and `cuts` both say that A is strictly younger than B. FIND and SOURCE are 1 to 200 bytes of printable text. A find's YEAR is the earliest in which it could have been made, and `formed by` says that A formed in YEAR or earlier. Years are negative for BC, and SOURCE may mention others.

### If no reply comes

Send the same datagram again. Give each change a tag that has never been used, such as the tablet's name and a counter. It's then carried out once, however often or late it arrives, and every copy gets the first reply. That goes for a refusal too, so use a new tag to try again after a withdrawal.

If the order of two requests matters, wait for the first one's reply. Give each question a new tag too, or a late reply to an earlier one could be taken for its answer.

### Long replies

A reply is at most 1,200 bytes. If there's more, its last line is like `more ann-6@150.66`. Send the same request with that word in place of the tag. All of the pages describe the site as it was for the first.

### Years

**A layer's years have two ends.** Any number of layers can form in one year, so a step in a chain never adds or removes one.
- Its *earliest year* is that of the latest find in it, level with it or beneath it. Its *earliest lines* are the chain down to that find, and then the find.
- Its *latest year* is the smallest of any `formed by` on it, level with it or above it. Its *latest lines* are that observation, and then the chain down from it.

An observation that's in both appears twice in a `span`.

**Years order layers that no chain connects,** if one's latest year is less than the other's earliest. The evidence is the younger layer's earliest lines, and then the older one's latest. Equal years order nothing, and years never make two layers the `same`.

**A clash is refused.** That's any observation that would leave a layer's earliest year greater than its latest. The mistake may be in one of the lines that are named, and not in the new observation. So a find that fell into an older layer, as down a burrow, may be refused.

### Undoing a withdrawal

`restore` brings an observation back with its old number, its old words and its old place in a list. That can be done any number of times, and restoring one that already stands gets `restored` and leaves the site unchanged. One that's refused stays withdrawn, so withdraw whatever is wrong among the lines that are named, and ask again with a new tag.

Observations' numbers are never reused, and skip one each time that an observation is withdrawn or brought back. That's why the example has no #5.

### Slips

A *slip* is a mistake in an observation that can be read, but that would give a false date or hide evidence. The server catches four kinds in a new `record`.

**Record one find at a time.** A new find gets `several-years` if FIND has the word `from`, in any capitals, followed by a word that begins with a digit, or with `-` or `+` and a digit. So `sherd from 2 pots` has to be reworded. The rule sees nothing else: `coin of 330 and pot from 100` is still taken, as one find from 100. Punctuation can hide a second year too, since words are split only at ASCII blanks. So `coin (from 330) and pot from 100` is taken, and so is one with a no-break space after its first `from`.

**Record one `formed by` at a time.** A new one gets `several-years` if SOURCE has the words `formed by`, in any capitals, followed by such a word. So `bank formed by 2 floods` has to be reworded, and `map (formed by 79)` is still taken. Anything else in a SOURCE or a FIND, even a second request, is just text.

**The YEAR of a new find or a `formed by` is from -9999999 to 2100, and not 0.** Any other gets `bad-year`. A wrong year that stays in the range, such as 1330 typed for 330, is still taken unless it clashes.

**A new `record` can't name a layer that ends in a full stop.** So `record 1 above 2.` gets `bad-layer`. Questions may still name such a layer. Any other mistyped name makes a new layer, with no warning, and `6-9` is one name and not four layers.

### Errors

An error's reply is `error CODE ADVICE`. After `not-confirmed` the change may or may not have been saved, so send it again. The others change nothing. A request with several mistakes gets the first error in this order.

1. `several-lines` means that there's a line break inside the request, even in a FIND or a SOURCE. Those before and after it are ignored.
2. `usage` means that it isn't UTF-8, or that it's neither a `record` nor one of the table's other requests.
3. One of its parts can't be read.
   - A question gets `bad-layer` for a name that isn't allowed.
   - An `above`, `cuts` or `equals` gets `bad-observation` if it doesn't have the table's form, and then `bad-layer`. Any `record` of fewer than three words gets `bad-observation`.
   - A find gets `bad-layer`, then `bad-observation`, and then `bad-find` if FIND is empty, too long or unprintable. If its YEAR can't be read as a number, it gets `several-years` if it has a second year, and otherwise `bad-year`.
   - A `formed by` gets `bad-observation`, then `bad-layer`, then `bad-source`, and then `bad-year` if its YEAR can't be read as a number.
4. `bad-page` means that it asks for a page that doesn't exist.
5. `tag-reused` means that a different change has used its tag.
6. It's new and has a slip. A find's second year (`several-years`) comes first, then a year that's out of range (`bad-year`), then a full stop (`bad-layer`), and then a second `formed by` (`several-years`).
7. `full` means that the server has reached `--max-changes`.

A new change gets any of these errors in place of being `refused`. From the fifth on, they're checked in the change's turn, so those replies wait behind any changes that a slow disk is holding up.

## Running it at a dig

| Flag | Default | Meaning |
|-|-|-|
| `--listen HOST:PORT` | | Where to listen. There's no sign-in or encryption, so keep it to the dig's own network |
| `--data DIR` | `data` | Where the observations are saved. Nothing backs it up (`stet doc BACKUPS`), and a copy that was cut short opens without its later changes |
| `--max-changes N` | 100,000 | How many changes to keep, counting refused ones. It can be raised at a restart |
| `--rate N` | 100 | How many datagrams a second to take from one address, which may send a second's worth at once. The rest are dropped |
| `--share PERCENT` | 50 | How much of the server's time one address may take. Once it's more than a second ahead of that, its datagrams are dropped for a while. Tablets behind one gateway count as one address |

### When the server is full

Every change that the server decides counts toward `--max-changes`, even one that's refused or that alters nothing. A server that's at the limit still answers questions and repeats, and still withdraws a standing observation. Any other new change gets `full`, so that withdrawal can't be undone until the limit is raised.

One faulty tablet can fill `--max-changes`, which is one limit for the whole site, since tablets may share a gateway. At the defaults, one that keeps making up tags does so in about 17 minutes, and then everyone's new observations get `full`. To recover, stop that tablet, restart the server on the same `--data` with a larger `--max-changes`, and withdraw whatever the tablet wrongly recorded. At the default `--rate`, withdrawing it all takes about as long again, if the disk keeps up. Withdrawing alone frees no room. Changes that got `full` can then be sent again.

### Older data

An older data folder opens as it is, and what was withdrawn in it can be restored. But once a `formed by` or a `restore` has been decided, even if it was refused, a build from before that request can't open the folder.

A slip that was saved before the server caught that kind still stands, is listed, and counts just as it was saved until it's withdrawn. A late copy under its own tag still gets its first reply, and it can be restored too.

### Floods, slow disks and large sites

**If the disk hangs,** changes and their repeats wait for it, and questions are still answered.

**A request takes time in proportion to what lies beneath its layers.** Once a `formed by` stands, what lies above them counts too, even for a find. A restore makes the same searches as a `record`. Other requests may wait meanwhile.

**Addresses take turns,** and the one that has had the least of the server's time goes next. An address that waits for each reply, and keeps within `--rate` and its `--share`, has every request answered, whatever the site's size or history. One that doesn't wait may lose some: while other addresses want the server too, a request is dropped once it has waited behind half a second of its own address's work.

**So a few floods don't shut out another address.** With the default flags, and four floods of 100 slow requests a second on a sequence of 20,000 layers, a tablet that sends again every 2 s gets each reply within 5 s. From 5 s after they stop, it gets each within 1 s. These limits remain:
- A search is never cut short, so a reply can wait for one or two from each flood. The wait grows with the site, and with the number of floods, each of which also leaves about half a second of work when it stops.
- The socket isn't read during a question's search, so a very fast flood can overflow its buffer, and then anyone's datagrams are lost.
- Tablets behind one gateway have one rate, share and turn between them, so one that floods does shut out the others. On a large site their changes are saved one at a time, and each can wait behind one of a flood's.
- Raising `--rate` also lets an address send more changes to the store at once, so the start of a flood holds up others' changes for longer.
- Addresses aren't verified, so someone who forges yours, or a great many, can still shut you out. Up to 8,192 requests wait, and any more are dropped.
- A search still looks through the withdrawn observations of the layers that it reaches. Thousands on one layer make it slower, and that counts toward the asker's share.
- The search for a change that couldn't be saved isn't charged to any share.

## What's proved

The proofs begin once a request's words have been read, and go on to the bytes that are handed to the socket. A change is *decided* when it gets an *outcome*, which is `recorded`, `withdrawn`, `restored`, `missing` or `refused`.

**What's saved**
- No change leaves a layer older than itself, or with an earliest year greater than its latest. An observation, whether new or restored, is refused as a contradiction exactly when it would.
- A newly recorded observation gets a number that has never been used.
- `withdraw N` removes observation N and no other.
- `restore N` brings back observation N in its old words, unless it's refused, and touches no other. N then counts as evidence like any other observation. If N already stands, the answer is `restored` and the site is unchanged.
- The answer to either is `missing` exactly when there never was an observation N. A change that's `missing` or `refused` leaves the site unchanged.
- A change is made as it was read, under its own tag. A repeat changes nothing and has the first one's outcome, and a different change under that tag is turned down. A question, a mistake or a later page makes no change.
- No change records a new find or `formed by` whose year is 0 or outside -9999999 to 2100, or in whose description or source a second year was spotted. Spotting one is only tested. Nor does any record a new observation that names a layer ending in a full stop. Such an observation uses up no tag, number or room.
- Any other new change is decided if there's room under `--max-changes`, which counts every decided change. With no room, only the withdrawal of a standing observation is.
- No change alters a saved outcome, or the earlier states of the site, which later pages and repeated refusals are read from.

**What the student reads**
- Each `older`, `younger` or `same` comes with standing observations that say so. They're an unbroken chain if one connects the two layers. Otherwise they show that one layer's latest year is less than the other's earliest. The answer is `unknown` exactly when neither layer's lying above the other would be a contradiction.
- A layer's date is that of the latest find in it, level with it or beneath it, and the chain leads to that find. With no such find it's `unknown`.
- A layer's latest year is the smallest of the `formed by`s on it, level with it or above it, and the chain leads down from that one. A `span` gives just the ends that the layer has, each with its lines.
- A `list` has all of the standing observations that were asked for, and no others.
- A change gets an error unless the store says that it's saved, and then gets its outcome. A refusal's lines stood when it was decided, and do contradict it. Such lines are found again for any saved refusal, whatever has changed since.
- A reply is at most 1,200 bytes, and goes only to the sender. A page that stops short has at least one observation, and its `more` line points to the very next one, in the same state of the site. A later page of a question is answered from that state.
- If what the students recorded is true, so is every order and date that they're given, and no true observation is called a contradiction, even if the layers formed in one year.

**Each address's share**
- A datagram is checked against its own address's share, and charged to no other. Charging one address never uses up another's share.
- A datagram waits for a turn only under its own address, and only once it has passed the check of that address's rate.
- The numbers that were read from `--rate` and `--share` are handed to the code that keeps the rates and the shares. How much is charged, that an address is really held to those numbers, and whose turn is next, are only tested.

**Where the proofs stop**
- They assume that the store works as documented, and that the data folder is just as this program wrote it. If a copy that was cut short opens, it has forgotten its later changes, and gives out their numbers again.
- They assume that the store shows a change once it has confirmed it. Each refusal checks that at run time: if its lines weren't found, that request would panic and get no reply.
- They're about requests that finish, and don't say that a reply is sent. A server that's short of memory drops questions, and logs why.
- The claims use the code's own way of reading a request, and of writing the tag that begins a reply. They don't say which error is sent for a mistake.

## What's only tested

`stet prove` checks the proofs, and `stet test --scripts` runs the tests. Most tests call the code directly, or run the server on a simulated network and disk.

- Requests, tags and `more` words are read as this page says, a reply begins with its tag, and mistakes get their errors' codes.
- A data folder from before the rules on slips still opens, with all of its observations, and what an older build withdrew can be restored.
- Searches end, a chain has the fewest observations, the nearest of several finds or `formed by`s with one year is named, and a list is in order with nothing twice. These, and each change's reply, are compared with a slow model on random sites.
- The pages of one reply come from the same lines, a refusal's later pages can be had, and a repeated refusal names the same lines as the first.
- Confirmed changes and refusals survive crashes, power cuts and a failing disk. Questions are answered while the disk hangs, and tablets can send at the same time.
- The flags and their defaults are as in the table, and `--max-changes` can be raised at a restart.
- Each address has its own rate, and nobody is charged for a slow disk.

A search takes no time in a simulation, so scripts try these on the built server.

| Script | What it checks |
|-|-|
| test/largest_site.stet | Each request is answered on one sequence of nearly 100,000 layers, with and without a `formed by`. |
| test/patient_tablet_is_answered.stet | An address that keeps within its rate and its share is answered beside another's slow search, and isn't charged for that search. |
| test/cleanup_after_a_runaway.stet | Such an address is also answered during and after the cleanup of a runaway tablet's 99,000 observations. |
| test/burst_after_searches.stet | Earlier slow searches don't let an address send more than its rate. |
| test/one_flood_gets_its_share.stet | A flood gets about its share of the time, while another address's questions are all answered. |
| test/one_flood_leaves_time.stet | A flood leaves the server time to spare, whichever kind of search it asks for. |
| test/four_floods_shut_nobody_out.stet | Beside four floods on 20,000 layers, a tablet gets its replies within the 5 s and 1 s that are given above. |
| slow/every_kind_of_flood.stet | Those times hold for each kind of flood against each kind of request, and for one flood on 99,000 layers. |

The last takes six minutes, so `stet test --scripts` leaves it out. Build it with `stet build slow/every_kind_of_flood.stet --dev -o tmp/floods`, and run that in an empty folder, with the server's path in `PROGRAM` and a free port in `PORT`.

## What was only measured by hand

No test checks these figures, and they'll differ on another machine.

- On one sequence of nearly 100,000 layers, a request took up to about 0.6 s. With a `formed by` standing, the slowest that was tried took 1.7 s.
- Beside four floods on 99,000 layers, the slowest reply took 1.3 s.
- Four floods of 5,000 datagrams a second overflowed the socket's buffer on 99,000 layers, but not on 20,000.

The 17 minutes in which a tablet can fill the server are just the default `--max-changes` divided by the default `--rate`.

## The code

| In src/ | Job |
|-|-|
| main | The flags, starting and stopping |
| turns | A datagram's way through the share, the rate and its turn, to its reply |
| datagram | Reading the socket, and each sender's address |
| pace, share, timesheet | Each address's rate and share of the server's time, and how long a request took |
| lobby | The requests that are waiting, and whose turn is next |
| service | Carrying out a request |
| request, reply | The protocol's text, and the mistakes that a request can have |
| slip | Finding a slip in a new observation |
| state | What's saved, and deciding each change once |
| observation, notebook | The observations, and the site as it was at any revision |
| search, order, dating | The search, and the orders and dates that come from it |
| meaning, promises, proofs/ | The terms that the claims use, what each request has to be told, and lemmas |
| scenes/ | Tests of the whole server, with a file for each subject |
