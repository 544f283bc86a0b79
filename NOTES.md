# Notes

## Rules that must always hold

Checksums and exchanges:

1. Equal records give equal range checksums, however the pages happen to be split.
2. A range whose count and checksum agree is never sent, and nor is a record that both offices hold.
   This goes by what each office held when it wrote its message.
3. A range that disagrees always gets a reply, and once the edits stop, every exchange ends. Both
   offices then show the newest revision that either had of each record. If both run this release,
   they also keep the same losing edits.
4. No edit is lost unseen, within README.md's limits on equal edits and on earlier releases. An office
   drops one only for an edit that replaced it or a settlement of it. That holds even if an offer from
   before an upgrade arrives late, both in that exchange and in later ones.
5. A late, repeated or damaged message never undoes an edit, brings back a deleted record, or brings a
   settled edit back to the office that settled it.
6. Each edit that a record has replaced adds at most 20 bytes when it's sent.
7. No message replaces a different one that's still waiting in an outbox, and the messages and bytes
   that a turn reports as sent are those of the different files that it wrote.
8. One entry in an inbox never keeps the others from being answered.
9. Offices upgrade at different times, so stores and messages from an earlier release still read, and
   a record with no kept edits has the same checksum in every release. A store or a message with an
   unknown magic number is reported as damaged. An earlier release is answered in its own layout, and
   never misreads this one's stores or messages.

Stores:

10. A change is saved whole or not at all, and one that was reported as saved is never lost. After any
    kill, every stored summary equals the one recomputed from the records beneath it.
11. A leftover journal never damages a restored backup, within README.md's limits on restoring, and a
    store's own journal is never refused.
12. However long readers keep coming, a waiting change gets its turn. Readers run together and need no
    permission to write, `flock STORE` holds off every command, and a killed one holds up no other.
13. No command writes to standard output while it has a store locked, so it can be piped into others
    that use the store.
14. `compact` keeps every record whole, with its deletion and its kept and replaced edits, so neither
    `list`, `get` nor another office can tell.
15. `compact` never ends with a store larger than it found it, even if it fails. If it succeeds, the
    store has its page size and no free pages, is at most 5% larger than a new one that `sync` sets up
    from it, and gains nothing from a second. Nothing else in its folder is counted or touched.

## Other rules

Records:

- Keys and values are UTF-8 of any length, with no CR or LF. A key has no tab and isn't empty. Keys
  are compared byte by byte. A key, a value or a bound that isn't UTF-8 is refused.
- Putting the value that a record already has changes nothing, not even its revision or its conflict.
- A load never deletes, and skips empty lines. A bad line or a repeated key refuses the whole file.
  Before any of that, it drops all the byte-order marks at the start of each line. So a key that was
  typed with one loses it if it's listed and loaded.
- A deleted record's key is kept for good, since an office that was out of touch would otherwise bring
  the record back.
- A checksum covers each record's key, revision, value and kept edits, and a count includes deleted
  records. So two stores that list the same lines may still differ, until an exchange.

Conflicts:

- At equal revisions a value beats a deletion, and the value that sorts last beats the other.
- `put`, `delete` and `load` replace the winner, what it had replaced, and a kept edit with the new
  value. `settle` replaces the winner and every kept edit.
- When edits meet, those that either office knows to be replaced are dropped first. Of the rest, a
  higher revision replaces a lower one with the same value, and every other loser is kept.
- A checksum doesn't cover what a record has replaced. So if two offices reach the same edit by
  different steps, neither learns the other's. One may then keep a third office's copy of such a step,
  until its next exchange with an office that knows better. But an office that's sent a record does
  tell the sender of any replaced edits that it lacks.
- `conflicts` prints a key as `list` does, so that it can be given to `settle`.

Messages:

- If a record is edited or repaired while messages are on their way, it may be sent needlessly, or
  have to wait for the next exchange.
- `answer` passes over hidden files. It leaves any message that's damaged, can't be read, or was
  answered but can't be removed, names it on standard error, and answers the others. It then exits
  with 4 if one was damaged, and otherwise with 3. A message that's left is answered again by the next
  turn. Trouble with the store or the outbox stops the turn.
- Messages carry no names of offices, so use one inbox and one outbox for each other office.
- A single record, range or list of a range's keys that's over `--message-size` goes in a message of
  its own.

Reports:

- A repair prints a `conflict` line for each edit that it newly keeps, strongest first. With none, it
  prints `settled` if the record's last kept edit has gone, and otherwise the usual line, even if some
  have gone. Learning only what an edit replaced is saved, but isn't a repair.
- A value is given as a JSON string, with control characters and direction marks escaped.
- A message's repairs are printed once the store is unlocked, so a kill before then can lose those
  lines of the report.
- A turn counts every file received, even a copy or a damaged one. It counts a reply even if an
  earlier turn left the same file in the outbox.

Earlier releases:

- An edit that an earlier release passed on replaces the lower revisions even if this office had that
  edit already. An office that has dropped one in this way keeps it after all if it arrives as a kept
  edit.
- An earlier release isn't asked for its losing edit before it's sent the winner. So an edit of its own
  with a lower revision is only kept if it arrives here.
- The mark in a message is the bytes 1, 0, 0, 1, 0, 0, 0, after the magic number. That lists no keys
  for an empty range, so earlier releases pass over it. It counts toward `--message-size`, and is never
  sent alone.
- A marked message repairs nothing by itself. Its records are asked for again, whole, and its lists of
  keys are compared again, which can take two more turns.

Stores:

- A change that has to wait makes the empty folder `.change-waiting` in the store, and later readers
  wait for its lock on that. If it's killed, the folder does no harm, and the next change removes it.
  A command that can't make a folder there, and so couldn't save a journal, waits for a gap instead.
- `list` holds its lines in memory until it has read them all. `answer` and `sync` lock a store for
  one message at a time, so other commands may run in between. But if they had to wait for it, they
  keep it for about as long again, and answer more messages.
- A change is saved once its journal is. If the page file then can't be written, the command warns and
  succeeds, and the journal is part of the store until the next change or `compact`.
- `compact` changes nothing in a damaged store, and doesn't rewrite a page file that has no free pages
  and wouldn't shrink.
- The hidden file that any killed command was saving is the store's own, so `compact` counts it and
  removes it.
