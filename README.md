# rangetree

rangetree keeps copies of one register in step between offices that have a poor connection, such as an
aid agency's register of water points at its headquarters and in the field. Each office edits its own
copy. The offices then trade small message files, by any means, to find and repair their differences.
If two of them have edited the same record, the edit that loses is kept until someone settles it.

A record is a key and a value, and each office keeps its records in a folder called a *store*. Inside
is a B+ tree of pages, in which each branch has the count and the checksum of the records under each
of its children. So a store can summarize any range of keys from a few pages, whatever its shape. Two
offices compare those summaries, divide the ranges that disagree, and send only the records that
differ.

The tree's summaries, and the rules for merging two copies of a record, are
[proved](#whats-proved). Whole exchanges, and surviving a crash, are [only tested](#whats-only-tested).
Read the [limits](#limits) before you rely on it.

## Repairing two copies

Build the program, put it on your PATH, and go to an empty folder. The examples on this page all run
there, one after another.

    stet build -o tmp/rangetree
    export PATH="$PWD/tmp:$PATH"
    cd "$(mktemp -d)"

Make two stores with the same 5,000 records and different page sizes, and let them drift apart:

    $ seq -w 5000 | awk '{ print "WP-" $1 "\tworking" }' > wells.tsv
    $ rangetree init hq
    $ rangetree init field --page-size 512
    $ rangetree load hq wells.tsv
    5000 changed, 0 unchanged
    $ rangetree load field wells.tsv
    5000 changed, 0 unchanged
    $ rangetree put field WP-1234 dry
    $ rangetree delete hq WP-4000

One office makes an offer. Then they take turns to answer, until one sends nothing. Each turn reads an
inbox, writes to an outbox, and reports its repairs and its bytes. Here one office's outbox is the
other's inbox, but real offices would carry the files across between turns.

    $ rangetree offer field to-hq
    sent 1 message (29 bytes)
    $ rangetree answer hq to-hq to-field
    0 repairs, received 1 message (29 bytes), sent 1 message (226 bytes)
    $ rangetree answer field to-field to-hq
    0 repairs, received 1 message (226 bytes), sent 1 message (430 bytes)
    $ rangetree answer hq to-hq to-field
    0 repairs, received 1 message (430 bytes), sent 1 message (421 bytes)
    $ rangetree answer field to-field to-hq
    0 repairs, received 1 message (421 bytes), sent 1 message (404 bytes)
    $ rangetree answer hq to-hq to-field
    0 repairs, received 1 message (404 bytes), sent 1 message (93 bytes)
    $ rangetree answer field to-field to-hq
    0 repairs, received 1 message (93 bytes), sent 1 message (42 bytes)
    $ rangetree answer hq to-hq to-field
    updated WP-1234: "dry", was "working"
    1 repair, received 1 message (42 bytes), sent 1 message (32 bytes)
    $ rangetree answer field to-field to-hq
    deleted WP-4000: was "working"
    1 repair, received 1 message (32 bytes), sent 0 messages (0 bytes)

Messages may be late, repeated or lost. If one is lost, make a new offer. The offices agree when an
offer is answered with no message. To set up a new office, `init` a store and run an exchange.

## Conflicts

Each record counts its revisions, so no office needs a correct clock. If two offices edit a record and
neither edit has replaced the other, the higher revision wins, and the loser is kept with the record.
It travels to every office, and stays until someone settles it or gives the record that value. Of two
edits with the same value, the higher just replaces the lower.

This example uses `sync`, which runs a whole exchange between two stores on one machine:

    $ rangetree put hq WP-0001 dry
    $ rangetree put hq WP-0001 repaired
    $ rangetree put field WP-0001 contaminated
    $ rangetree sync hq field
    field: conflict WP-0001: "repaired" wins over "contaminated"
    hq: conflict WP-0001: "repaired" wins over "contaminated"
    2 repairs, exchanged 8 messages (1060 bytes) in 8 turns
    $ rangetree conflicts hq
    WP-0001	"repaired"	"contaminated"
    $ rangetree settle hq WP-0001 "repaired, and flushed"
    $ rangetree sync hq field
    field: settled WP-0001: "repaired, and flushed"
    1 repair, exchanged 7 messages (1028 bytes) in 7 turns

## Commands

| Command | What it does |
|-|-|
| `init STORE [--page-size N]` | Makes an empty store in a folder |
| `put STORE KEY VALUE`, `get STORE KEY`, `delete STORE KEY` | Sets, prints or deletes one record |
| `load STORE FILE` | Puts each line of KEY, tab, VALUE, in one commit. `-` is standard input |
| `list STORE` | Prints the records as such lines, in key order |
| `conflicts STORE` | Prints a line of KEY, tab, winner, tab, loser for each edit that has lost and is kept |
| `settle STORE KEY VALUE`, `settle STORE KEY --delete` | Ends a record's conflict, with a new revision |
| `summary STORE` | Prints the count and the checksum |
| `verify STORE` | Recomputes every stored summary, and checks every page |
| `compact STORE` | Packs the store, and gives the rest of its disk space back |
| `offer STORE OUTBOX` | Writes the message that opens an exchange |
| `answer STORE INBOX OUTBOX` | Saves each message's repairs, writes its replies, and removes it |
| `sync STORE OTHER` | Runs a whole exchange between two stores on one machine |

`list`, `conflicts`, `summary` and `offer` can begin at `--from KEY` and stop before `--to KEY`.
`answer` and `sync` take `--parts N`, which is how many parts a range is divided into. It's 8 by
default, and more parts mean fewer turns but more bytes. They also take `--message-size N`, which is
65536 bytes by default.

Put `--` before a key or a value that may look like an option, as in `put hq WP-1 -- -h`. Without it,
`put` and `settle` refuse a value that starts with two dashes, or with a dash and an ASCII letter, even
`-h` or `--help`. Values such as `-1.29,36.82` and `-` don't need it.

The exit code is 1 for a missing record or no conflict to settle, 2 for bad input, 3 for a file that
can't be read or written, and 4 for a damaged store or message. A command that succeeds, but can't
write its output, says so and exits with 3. What it saved stays saved. A closed pipe ends it quietly.

## Looking after a store

### Sharing it

Commands that only read run together. A change waits for those that are under way, and later ones wait
behind it.

### Backing it up

Back up or restore a store's whole folder, while no command is using it. Commands wait for
`flock STORE`, so this is safe:

    $ flock hq cp -r hq backup

The folder has a page file, and may have a journal with changes that haven't reached that file yet. If
a restore leaves a journal beside a page file that it wasn't made from, every command that opens the
store says so, changes nothing and exits with 4. Remove the journal, and the store is the backup.

### Giving back disk space

A store grows as it's edited, since a full page splits in half. `compact` packs it again, with the
same page size, and prints the bytes in the store's own files:

    $ sed 's/working/needs a new pump/' wells.tsv | rangetree load hq -
    5000 changed, 0 unchanged
    $ rangetree compact hq
    208896 bytes, was 270336

It checks the store as `verify` does, writes a packed page file beside the old one, and renames it
into place. Other commands wait meanwhile. So it needs as much spare disk space as the packed store
takes, or none if there's nothing to gain. If a journal was left, its new pages need room in the page
file first.

With too little space, `compact` exits with 3 and leaves the store no larger. If it's killed, the store
is as it was or packed, and the next `compact` removes the hidden file that may be left. The pages end
up full, so edits all over the register soon make the store grow again.

### Upgrading

An earlier release's stores still open, with the same checksums, so upgrading sends nothing. Once this
release has made or changed a store, earlier ones report it as damaged, so back it up first if you may
go back. They report this release's offers as damaged too. So the office with the earlier release has
to make the offer. That exchange is in its layout, and gives both offices the same winners.

An offer may still be on its way when its office upgrades. So this release marks what it writes in the
earlier layout, and an office that sees the mark carries the exchange on in this release's, within the
range that was offered. Such an offer loses no edit.

## Limits

### Equal edits

**Equal edits are one edit,** since an edit is just its revision and its value. If headquarters puts
"dry" and then "repaired", and the field puts "dry" at that same revision, the field's report is
dropped with no conflict. A new office that loads another's `list` can meet the same. It starts every
record at revision 1, so its first edits can also lose to older values.

### Earlier releases

- **An edit that an earlier release made or passed on doesn't say what it replaced.** It replaces
  every lower revision, except one that's already kept, so such an edit can still be lost unseen. That
  goes for every edit that a store held when it was upgraded.
- **An unmarked message in the earlier layout counts as an earlier release's,** however late it comes,
  so the limit above applies to the records in it. That includes replies from the releases that kept
  conflicts but had no mark, and those releases take a marked message for an earlier release's too.
- An office with an earlier release keeps no losers, and isn't sent any. It drops its own edit when a
  winner arrives.
- Kept edits and settlements are only sure to travel in an exchange that this release opens. So make a
  new offer once both offices have upgraded.

### Restoring

In two cases a leftover journal can't be told from the backup's own, and is applied. So it's best to
remove any journal that isn't the backup's.

- An earlier release began the journal, even if this one has added to it. That can damage the backup.
- In every page that the journal replaces, the backup is as a crash could have left the journal's own
  page file: as it was, as the journal has it, or torn. That's so if the backup was made just before
  the journal. The store then has the journal's changes.

### Keys

- A key of megabytes slows the whole store. One that's too long for an argument loads, but can't then
  be named.
- No argument can hold a NUL, so `load` refuses a line whose key has one. A store or a message that
  already has such a key still reads, and `list` shows the record, but it can't be changed or deleted.

### Files and locks

- A store's path can't end in `/.`.
- `answer` only reads files whose names end in `.msg`. A message that's renamed to `.MSG` is passed
  over without a word, which can look as if the offices agree.
- Write-protecting the page file doesn't stop changes. They go to the journal, which doesn't take the
  page file's permissions.
- Readers from earlier releases don't wait behind a change, and nor do those that the umask of the
  change keeps out. So a stream of those can hold it up.
- Don't run commands under `flock --shared STORE`, since they may wait behind a change that's waiting
  for that lock.

### Forgery

Checksums are 128-bit sums of SHA-256 hashes. They guard against accidents, and not against a forger.
Messages are neither signed nor encrypted, so carry them over a channel that you trust.

## What it costs

These figures are for a million records, which take about 65 MB.

- A load takes about a second and 450 MB of memory, since a commit is built in memory. One that changes
  every record takes two seconds and 700 MB.
- Repairing one difference takes 1.6 KB in nine messages, and a hundred take 90 KB. A hundred thousand
  take 24 MB and about three seconds. If every record is in conflict, an exchange takes 220 MB and
  about 15 seconds.
- Beside four loops of `list`, a `put` takes a third of a second, and those hundred thousand repairs
  take six seconds.
- With a tenth of the records edited, `compact` brings a store from 135 MB to 70 MB. It takes 1.2
  seconds and 270 MB of memory, since it holds all the records at once. It takes 480 MB with the
  largest pages, and 590 MB and five seconds with the smallest.

To tell catching up from a conflict, a record carries the revision and 64 bits of the hash of each
edit that it has replaced, for good. This is what that adds to it, in a message or on a page:

| Edits replaced | 0 | 1 | 2 | 100 | 999 |
|-|-|-|-|-|-|
| Bytes added | 0 | 13 | 22 | 904 | 9,869 |

So the first costs 13 bytes, and each other 9, or 10 from revision 128. A kept edit costs its value
and about 2 bytes.

## What's proved

A tree is *sound* if its records are in key order, and each branch has the right first key and summary
for each of its children. These hold whenever an operation on a sound tree succeeds:

- A range's summary is the count of just its records and the sum of their hashes, whatever the tree's
  shape. It covers their kept edits too, unless it's for an earlier release.
- A lookup finds its key's record, and a walk of a range misses none.
- A write leaves the tree sound. It adds its records, loses only those that they replace, and invents
  none.
- `put`, `delete`, `load` and `settle` give their keys the new values, and leave every other record
  alone. `settle` leaves no kept edit for its key, and changes nothing if there was none.
- `compact` reads every record whole, and builds a sound tree of just those, so lookups and summaries
  in it give the same answers. That the new page file holds that tree is only tested.
- After an unmarked message is answered, each record shows the newest edit that the store held or the
  message brought. An edit that was noted as replaced stays so.
- A marked message changes no record. Reading the mark, choosing the layout of the replies, and asking
  for the records again are only tested.
- A summary gets a reply if, and only if, it differs from this office's summary of that range. What
  the reply says, its packing into messages, and the answer to a list of keys or a request are only
  tested.
- The parts of a divided range leave no gap, and each has fewer of this office's records than the
  whole. That a whole exchange therefore ends is only tested.

Those proofs assume that each node of the tree reads back as it was stored (`is_stored` in
src/tree.stet). That it does is only tested, and so is reading a command's input and printing its
answer. They also leave out any message after which a leaf has the same edits as before, and differs
only in what they're known to have replaced.

**That no edit is lost unseen is only partly proved.** The rules below are proved for a single record,
in src/conflict.stet. That the commands and exchanges follow them is only tested.

- Of two different edits exactly one wins: the higher revision, or in a tie, the one that NOTES.md
  says. The winner among several doesn't depend on the order in which they meet, and an edit beats the
  one that it replaced.
- Merging two copies of a record keeps just the losers that NOTES.md says, whichever office does it.
- An office's own edit drops a kept one only for a higher revision with the same value.
- An edit notes the old winner as replaced, and a settlement notes the kept edits too. No later merge
  brings those back. That nothing else is noted is only tested, and two edits of one record and
  revision are taken for the same if 64 bits of their hashes are.

These are proved about the files:

- Only edits, settlements and repairs commit to a store.
- Only the `compact` command compacts, and only once the store has passed `verify`. The packed tree has
  the same page size, and no more pages than the old file.
- A write makes one commit, whose journal has every changed page and the new root. The journal is
  saved before its pages are copied into the page file, and is removed only after they're all written
  and synced. A message is removed only after its repairs are committed and its replies are saved.
  That this order survives a crash is only tested.
- Two messages get the same file name only if 64 bits of their SHA-256 hashes are the same.
- No bytes make the decoder of a message or a node panic.

## What's checked as it runs

Every page, journal and message has a CRC. Whenever a link is followed, the summary in it is compared
with the one computed from the node beneath. So is the root's, which is in the header unless the first
release made the last change. A mismatch is reported as damage, as is a page file that's too long.

`compact` only saves a tree that's within 5% of the fewest pages that it reckons any writes could use.
If long keys keep it above that, or above the store's present size, it tries nodes of several pages.

## What's only tested

Tests check the rules below on examples, drawn inputs and simulated faults, but nothing proves them.

- The tree, on its pages, agrees with a plain map, and lists its records in order. A record's hash
  matches one from Python.
- An exchange ends, and leaves both offices with the newest of each record in its range, even after
  one whose messages were lost or repeated. Left undisturbed, it sends no record that its receiver
  holds, and changes nothing outside its range.
- Three offices that keep editing and settling while messages are late, repeated or lost end with the
  newest of each record. Two that then finish an exchange keep the same edits.
- Edits, settlements and merges in any order, with or without earlier releases, agree with a model in
  which each edit lists all that it replaced. So catching up is no conflict, within NOTES.md's limit
  on offices that reach the same edit by different steps.
- An exchange in the earlier layout ends with the same winners, and the next offer gets no reply. It
  gives the same winners, in just its range, if the office that opened it upgrades on the way.
- Three offices that answer offers from before their upgrade end with just the edits that nobody wrote
  over or settled.
- A change is all or nothing, and every summary stays right, under simulated kills, power losses and
  disk failures. test/kill.py also kills the real `load`, `answer` and `sync`, and recomputes the
  summaries in Python.
- After `compact`, a store lists the same, has no free pages, is no larger, and is within 5% of one that
  `sync` sets up (test/compact.py). A second gains nothing, and other files are left alone. It's all or
  nothing under the same faults, and test/kill.py kills it too.
- A journal is refused beside a page file that it wasn't made from, within the limits above. A store's
  own applies, however many commits in a row were cut short.
- If the disk drops one page of a commit, a listing gives the old records, the new ones or an error.
- Commands that run at once take turns, and pages and messages read back as they were written.
- A change gets its turn beside readers that never stop, even if the page file is replaced while it
  waits. test/readers.py tries the real `put` and `sync`, and kills a change that's waiting.
- The first release's messages, page file and journal still read, and messages in its layout are
  still written with the same bytes, but for the mark.
- An inbox entry that's damaged, or can't be read or removed, doesn't keep the others from being
  answered. A damaged one may be larger than memory (test/oversized.py).
- A command whose output is waiting to be read holds up no other (test/stalled.py).
- Byte-order marks at the start of its lines make no difference to a load.
- `put` and `settle` save a value as it was typed, or refuse it and change nothing.
- No byte in a key that loads keeps `get` and `delete` from naming it (test/keys.py).
- A command whose output can't be written leaves the same files, and keeps the exit code of any other
  failure (test/lost_output.py).
- Each command prints what it should, and `answer` and `sync` follow `--parts` and `--message-size`.
- The reported bytes are the sizes of the message files, even when several messages lead to one reply.
  test/large.py weighs them on a million records.

## The code

From the bottom up, src/ has these layers:

| Layer | Modules |
|-|-|
| The page file | `damage`, `page`, `chain`, `journal`, `locking`, `pager`, `draft` |
| Records | `record`, `key_range`, `layout`, `summary`, `conflict`, `fields` |
| The tree | `node`, `tree` with its parts in tree/, `edits`, `verify` |
| The exchange | `message`, `repair`, `reconcile`, `exchange` |
| The command | `refusal`, `arguments`, `lines`, `quoting`, `session`, `main` |

`model` defines the words that the tree's claims use, with its lemmas in src/proofs/, and
`stet doc src/tree.stet --code` prints a file without its proofs. NOTES.md has the rules.

A module's tests are beside it. Those in src/command_tests/ run whole commands on a simulated machine,
and the scripts in test/ run the built program. To check everything, run `stet prove --thorough` and
then `stet test --thorough --scripts`.
