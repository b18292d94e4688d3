# Which Layer Came First

A UDP server for a dig. Students record which layers lie above, cut or equal one another, what they found in them, and when some were already there. It answers which of two layers is older and between which years a layer formed, always with the evidence. It refuses an observation that would make a layer older than itself, or set the dates against the sequence.

## Running it

    stet build
    tmp/main --listen 127.0.0.1:7070

| Flag | Default | Meaning |
|-|-|-|
| `--listen HOST:PORT` | | Where to listen. There's no sign-in or encryption, so keep it to the dig's own network |
| `--data DIR` | `data` | Where the observations are saved. Nothing backs it up (`stet doc BACKUPS`), and a copy that was cut short opens without its later changes |
| `--max-changes N` | 100,000 | How many changes to keep, counting refused ones. It can be raised at a restart |
| `--rate N` | 100 | How many datagrams a second to take from one address. The rest are dropped |
| `--share PERCENT` | 50 | How much of the server's time one address may take. Once it's more than a second ahead of that, its datagrams are dropped for a while. Tablets behind one gateway count as one address |

To try it, in bash:

    $ exec 3<>/dev/udp/127.0.0.1/7070
    $ ask() { echo "$*" >&3; timeout 2 dd bs=1200 count=1 status=none <&3; }
    $ ask ann-1 record 101 above 102
    ann-1: recorded #1
    $ ask ann-2 record 103 cuts 101
    ann-2: recorded #2
    $ ask bo-1 record 102 equals 205
    bo-1: recorded #3
    $ ask bo-2 record 205 holds coin of Constantine from 330
    bo-2: recorded #4
    $ ask ann-3 compare 205 103
    ann-3: older (3)
    #2 103 cuts 101
    #1 101 above 102
    #3 102 equals 205
    $ ask ann-4 date 101
    ann-4: not-before 330 (3)
    #1 101 above 102
    #3 102 equals 205
    #4 205 holds coin of Constantine from 330
    $ ask bo-3 record 205 above 101
    bo-3: refused (2)
    #1 101 above 102
    #3 102 equals 205
    $ ask bo-4 withdraw 3
    bo-4: withdrawn #3
    $ ask ann-5 date 101
    ann-5: unknown (0)
    $ ask cy-1 record 103 formed by 79 per Pliny
    cy-1: recorded #6
    $ ask cy-2 span 101
    cy-2: not-after 79 (2)
    #6 103 formed by 79 per Pliny
    #2 103 cuts 101
    $ ask cy-3 compare 103 205
    cy-3: older (2)
    #4 205 holds coin of Constantine from 330
    #6 103 formed by 79 per Pliny
    $ ask bo-5 restore 3
    bo-5: refused (4)
    #4 205 holds coin of Constantine from 330
    #6 103 formed by 79 per Pliny
    #2 103 cuts 101
    #1 101 above 102
    $ ask cy-4 withdraw 6
    cy-4: withdrawn #6
    $ ask bo-6 restore 3
    bo-6: restored #3

**One faulty tablet can fill `--max-changes`,** which is one limit for the whole site, since tablets may share a gateway. At the defaults, one that keeps making up tags does so in about 17 minutes, and then everyone's new observations get `full`. To recover, stop that tablet, restart the server on the same `--data` with a larger `--max-changes`, and withdraw whatever the tablet wrongly recorded. At the default `--rate`, withdrawing it all takes about as long again, if the disk keeps up. Withdrawing alone frees no room. Changes that got `full` can then be sent again.

**An older data folder opens as it is,** and what was withdrawn in it can be restored. But once a `formed by` or a `restore` has been decided, even if it was refused, a build from before that request can't open the folder.

**If the disk hangs,** changes and their repeats wait for it, and questions are still answered.

**Addresses take turns,** and the one that has had the least of the server's time goes next. An address that waits for each reply, and keeps within `--rate` and its `--share`, has every request answered, whatever the site's size or history. One that doesn't wait may lose some: while other addresses want the server too, a request is dropped once it has waited behind half a second of its own address's work.

**So a few floods don't shut out another address.** With the default flags, and four floods of 100 slow requests a second on a sequence of 20,000 layers, a tablet that sends again every 2 s gets each reply within 5 s. From 5 s after they stop, it gets each within 1 s. These limits remain:
- A search is never cut short, so a reply can wait for one or two from each flood. With four floods on 99,000 layers, the slowest took 1.3 s. The wait grows with the site, and with the number of floods, each of which also leaves about half a second of work when it stops.
- The socket isn't read during a question's search, so a very fast flood can overflow its buffer, and then anyone's datagrams are lost. Four floods of 5,000 a second did that on 99,000 layers, but not on 20,000.
- Tablets behind one gateway have one rate, share and turn between them, so one that floods does shut out the others. On a large site their changes are saved one at a time, and each can wait behind one of a flood's.
- Raising `--rate` also lets an address send more changes to the store at once, so the start of a flood holds up others' changes for longer.
- Addresses aren't verified, so someone who forges yours, or a great many, can still shut you out. Up to 8,192 requests wait, and any more are dropped.
- A search still looks through the withdrawn observations of the layers that it reaches. Thousands on one layer make it slower, and that counts toward the asker's share.

## The protocol

A request is one datagram with one line of UTF-8 text, of up to 4,096 bytes. It begins with a *tag*, which is 1 to 64 of `A-Z a-z 0-9 - _ .`, and the reply begins with that tag and a colon. Any other datagram is ignored.

| After the tag | Reply |
|-|-|
| `record A above B`, `record A cuts B`, `record A equals B` | `recorded #N`, or `refused (COUNT)` and the conflicting chain. With no such chain, a clash of years is refused with the lines that `compare` gives |
| `record A holds FIND from YEAR` | `recorded #N`, or `refused (COUNT)` and A's latest lines if YEAR is after its latest year |
| `record A formed by YEAR per SOURCE` | `recorded #N`, or `refused (COUNT)` and A's earliest lines if YEAR is before its earliest year |
| `withdraw N` | `withdrawn #N`, or `missing #N` if there never was such an observation |
| `restore N` | `restored #N`, or `missing #N` if there never was such an observation. If it contradicts what stands by now, `refused (COUNT)` and the lines that a `record` of it would get |
| `compare A B` | Whether A is `older`, `younger`, `same` or `unknown`, then `(COUNT)` and the chain, or the lines that order them by their years |
| `date A` | `not-before YEAR (COUNT)` and A's earliest lines, or `unknown (0)` |
| `span A` | `between EARLIEST and LATEST (COUNT)`, with A's latest lines and then its earliest. With one end it's `not-before YEAR (COUNT)` or `not-after YEAR (COUNT)`, and with neither `unknown (0)` |
| `list`, `list A` | `observations (COUNT)` and those that stand, for the site or for A |

COUNT observations follow, one on each line. A chain runs from the younger layer to the older. A layer's name is 1 to 32 of `a-z 0-9 - _ . /`, and capitals make no difference. FIND and SOURCE are 1 to 200 bytes of printable text. A find's YEAR is the earliest in which it could have been made, and `formed by` says that A formed in YEAR or earlier. Years are negative for BC, and SOURCE may mention others.

**A layer's years have two ends.** Any number of layers can form in one year, so a step in a chain never adds or removes one.
- Its *earliest year* is that of the latest find in it, level with it or beneath it. Its *earliest lines* are the chain down to that find, and then the find.
- Its *latest year* is the smallest of any `formed by` on it, level with it or above it. Its *latest lines* are that observation, and then the chain down from it.

An observation that's in both appears twice in a `span`.

**Years order layers that no chain connects,** if one's latest year is less than the other's earliest. The evidence is the younger layer's earliest lines, and then the older one's latest. Equal years order nothing.

**A clash is refused.** That's any observation that would leave a layer's earliest year greater than its latest. The mistake may be in one of the lines that are named, and not in the new observation. So a find that slipped into an older layer, as down a burrow, may be refused.

**`restore` undoes a withdrawal.** The observation comes back with its old number, its old words and its old place in a list. Anyone may restore anything, any number of times, and restoring one that already stands leaves the site unchanged. One that's refused stays withdrawn, so withdraw whatever is wrong among the lines that are named, and ask again with a new tag. Each `restore` counts toward `--max-changes`. So a server that's at the limit still takes a withdrawal, but can't undo it until the limit is raised.

**Record one find at a time.** A new find gets `several-years` if FIND has the word `from`, in any capitals, followed by a word that begins with a digit, or with `-` or `+` and a digit. So `sherd from 2 pots` has to be reworded. The rule sees nothing else: `coin of 330 and pot from 100` is still taken, as one find from 100. Punctuation can hide a second year too, since words are split only at ASCII blanks. So `coin (from 330) and pot from 100` is taken, and so is one with a no-break space after its first `from`.

**Record one `formed by` at a time.** A new one gets `several-years` if SOURCE has the words `formed by`, in any capitals, followed by such a word. So `bank formed by 2 floods` has to be reworded, and `map (formed by 79)` is still taken. Anything else in a SOURCE or a FIND, even a second request, is just text.

**The YEAR of a new find or a `formed by` is from -9999999 to 2100, and not 0.** Any other gets `bad-year`, or `several-years` if a find breaks both rules. A slip that stays in the range, such as 1330 typed for 330, is still taken unless it clashes.

**A new `record` can't name a layer that ends in a full stop.** So `record 1 above 2.` gets `bad-layer`, unless its year is out of range or it's a find with a second year. Questions may still name such a layer. Any other slip in a name makes a new layer, with no warning, and `6-9` is one name and not four layers.

An observation that was saved before these rules still stands, is listed, and counts just as it was saved until it's withdrawn, and a late copy under its own tag still gets its first reply. It can be restored too.

**If no reply comes, send the same datagram again.** Give each `record`, `withdraw` or `restore` a tag that has never been used, such as the tablet's name and a counter. It's then carried out once, however often or late it arrives, and every copy gets the first reply. If the order of two requests matters, wait for the first one's reply. Give each question a new tag too, or a late reply to an earlier one could be taken for its answer.

**A reply is at most 1,200 bytes.** If there's more, its last line is like `more ann-6@150.66`. Send the same request with that word in place of the tag. All of the pages describe the site as it was for the first.

**An error** is `error CODE ADVICE`. After `not-confirmed` the change may or may not have been saved, so send it again. The others change nothing: `usage`, `several-lines`, `bad-observation`, `bad-layer`, `bad-find`, `bad-source`, `bad-year`, `several-years`, `bad-page`, `tag-reused` and `full`.

## What's proved

The proofs begin once a request's words have been read, and go on to the bytes that are handed to the socket. A *change* is a `record`, `withdraw` or `restore`. It's *decided* when it gets an *outcome*, which is `recorded`, `withdrawn`, `restored`, `missing` or `refused`.

**What's saved**
- No change leaves a layer older than itself, or with an earliest year greater than its latest. An observation, whether new or restored, is refused as a contradiction exactly when it would.
- A newly recorded observation gets a number that has never been used.
- `withdraw N` removes observation N and no other.
- `restore N` brings back observation N in its old words, unless it's refused, and touches no other. N then counts as evidence like any other observation. If N already stands, the answer is `restored` and the site is unchanged.
- The answer to either is `missing` exactly when there never was an observation N. A change that's `missing` or `refused` leaves the site unchanged.
- A change is made as it was read, under its own tag. A repeat changes nothing and has the first one's outcome, and a different change under that tag is turned down. A question, a mistake or a later page makes no change.
- No change records a new find or `formed by` whose year is 0 or outside -9999999 to 2100, or in whose description or source a second year was spotted. Spotting one is only tested. Nor does any record a new observation that names a layer ending in a full stop. Such an observation uses up no tag, number or room.
- Any other new change is decided if there's room under `--max-changes`, which counts every decided change. With no room, only the withdrawal of a standing observation is.
- No change alters a saved outcome, or the earlier states of the site, which later pages and repeated refusals are read from.

**What the student reads**
- Each `older`, `younger` or `same` comes with standing observations that say so. They're an unbroken chain if one connects the two layers. Otherwise they show that one layer's latest year is less than the other's earliest. The answer is `unknown` exactly when neither layer's lying above the other would be a contradiction.
- A layer's date is that of the latest find in it, level with it or beneath it, and the chain leads to that find. With no such find it's `unknown`.
- A layer's latest year is the smallest of the `formed by`s on it, level with it or above it, and the chain leads down from that one. A `span` gives just the ends that the layer has, each with its lines.
- A `list` has all of the standing observations that were asked for, and no others.
- A change gets an error unless the store says that it's saved, and then gets its outcome. A refusal's lines stood when it was decided, and do contradict it. Such lines are found again for any saved refusal, whatever has changed since.
- A reply is at most 1,200 bytes, and goes only to the sender. A page that stops short has at least one observation, and its `more` line points to the very next one, in the same state of the site. A later page of a question is answered from that state.
- If what the students recorded is true, so is every order and date that they're given, and no true observation is called a contradiction, even if the layers formed in one year.

**Each address's share**
- A datagram is checked against its own address's share, and charged to no other. Charging one address never uses up another's share.
- A datagram waits for a turn only under its own address, and only once it has passed the check of that address's rate.
- The numbers that were read from `--rate` and `--share` are handed to the code that keeps the rates and the shares. How much is charged, that an address is really held to those numbers, and whose turn is next, are only tested.

**Where the proofs stop**
- They assume that the store works as documented, and that the data folder is just as this program wrote it. If a copy that was cut short opens, it has forgotten its later changes, and gives out their numbers again.
- They assume that the store shows a change once it has confirmed it. Each refusal checks that at run time: if its lines weren't found, that request would panic and get no reply.
- They're about requests that finish, and don't say that a reply is sent. A server that's short of memory drops questions, and logs why.
- The claims use the code's own way of reading a request, and of writing the tag that begins a reply. They don't say which error is sent for a mistake.

## What's only tested

- Reading requests, tags and `more` words, writing the tag that begins a reply, and the errors' codes.
- That a data folder from before the rules on years and full stops still opens, with all of its observations, and that what an older build withdrew can be restored.
- That searches end, that a chain has the fewest observations, that of several finds or `formed by`s with one year the nearest is named, and that a list is in order with nothing twice. These, and each change's reply, are compared with a slow model on random sites.
- That the pages of one reply come from the same lines, that a refusal's later pages can be had, and that a repeated refusal names the same lines as the first.
- That confirmed changes and refusals survive crashes, power cuts and a failing disk, and that tablets can send at the same time.
- The flags and their defaults, and raising `--max-changes` at a restart.
- That each address has its own rate, and that one which keeps within that and its share is always answered, even after a runaway tablet or beside another's slow search.
- That floods don't shut out another address, and the times that are given for that above. slow/every_kind_of_flood.stet tries each kind of flood, which takes six minutes, so the gate leaves it out. Build it with `stet build slow/every_kind_of_flood.stet --dev -o tmp/floods`, and run that in an empty folder, with the server's path in `PROGRAM` and a free port in `PORT`.
- That an address which floods the server gets about its share of the time, while another's questions are all answered, and that nobody is charged for a slow disk or for another's search. The search for a change that couldn't be saved isn't charged.
- The built server on one sequence of nearly 100,000 layers, with and without a `formed by`. A request takes time in proportion to what lies beneath its layers, which on such a site is up to about 0.6 s. Once a `formed by` stands, what lies above them counts too, even for a find, and the slowest request that was tried by hand took 1.7 s. A restore makes the same searches as a `record`. Other requests may wait meanwhile.

## The code

| In src/ | Job |
|-|-|
| main, service | The socket, and carrying out a request |
| pace, share, timesheet | Each address's rate and share of the server's time, and how long a request took |
| lobby | The requests that are waiting, and whose turn is next |
| request, reply | The protocol's text, and the mistakes that a request can have |
| state | What's saved, and deciding each change once |
| observation, notebook | The observations, and the site as it was at any revision |
| search, order, dating | The search, and the orders and dates that come from it |
| meaning, promises, proofs/ | The terms that the claims use, what each request has to be told, and lemmas |
