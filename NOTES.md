# Notes

## Rules that must always hold
1. Equal records give equal range checksums, however the pages happen to be split.
2. A range whose count and checksum agree is never sent, and nor is a record that both offices hold.
3. After any kill, every stored summary equals the one recomputed from the records beneath it.
4. A change is saved whole or not at all, and one that was reported as saved is never lost.
5. After a finished exchange, both offices show the newest revision that either had of each record.
   If both run this release, they also keep the same losing edits.
6. A late, repeated or damaged message never undoes an edit, brings back a deleted record, or brings a
   settled edit back to the office that settled it.
7. A range that disagrees always gets a reply, and once the edits stop, every exchange ends.
8. No message replaces a different one that's still waiting in an outbox.
9. Offices upgrade at different times, so stores and messages from an earlier release still read. One
   with an unknown magic number is reported as damaged. An earlier release is answered in its own
   layout, and never misreads this one's stores or messages. An exchange that it opens ends, with the
   same winners at both offices.
10. No command writes to standard output while it has a store locked, so it can be piped into others
    that use the store.
11. A leftover journal never damages a restored backup, within the limit in README.md, and a store's
    own journal is never refused.
12. One entry in an inbox never keeps the others from being answered.
13. The messages and bytes that a turn reports as sent are those of the different files that it wrote.
14. No edit is lost unseen, within README.md's limit on earlier releases. An office drops one only for
    an edit that replaced it or a settlement of it.
15. A record with no kept edits has the checksum that the first release gave it, and each edit that it
    has replaced adds at most 20 bytes when it's sent.
16. `list` and `get` give the same answers after `compact` as before it. It keeps every record whole,
    with its deletion and its kept and replaced edits, so no other office can tell.
17. `compact` never ends with a store larger than it found it, even if it fails, and a second one
    straight after gains nothing.
18. After `compact`, a store has its page size and no free pages, and is at most 5% larger than a new
    one that `sync` sets up from it. Nothing else in its folder is counted or touched.
19. A late offer from before an upgrade never makes upgraded offices lose an edit unseen, then or in a
    later exchange.
20. However long readers keep coming, a waiting change gets its turn. Readers run together and need no
    permission to write, `flock STORE` holds off every command, and a killed one holds up no other.

## Other rules
- Each record counts its revisions. When two offices change one record the higher count wins, so no
  office needs a correct clock. At equal counts a value beats a deletion, the value that sorts last
  beats the other. So a new office that loads another's `list` starts every count at 1, and its first
  edits can lose to older values.
- An edit is a revision with its value or deletion, and equal ones are the same edit. `put`, `delete`
  and `load` replace the winner, what it had replaced, and a kept edit with the new value. `settle`
  replaces the winner and every kept edit.
- When edits meet, those that either office knows to be replaced are dropped first. Of the rest, a
  higher revision replaces a lower one with the same value, and every other loser is kept.
- An edit that an earlier release made or passed on replaces every lower revision, even if this office
  had that edit already. It spares one that either office keeps, so an office that has dropped an edit
  in this way keeps it after all if it arrives as a kept one.
- A repair prints a `conflict` line for each edit that it newly keeps, strongest first. With none, it
  prints `settled` if the record's last kept edit has gone, and otherwise the usual line, even if some
  have gone. Learning only what an edit replaced is saved, but isn't a repair.
- Each message that this release writes in the earlier layout has a mark after its magic number: the
  bytes 1, 0, 0, 1, 0, 0, 0. That lists no keys for an empty range, so earlier releases pass over it.
  It counts toward `--message-size`, and is never sent alone.
- An unmarked message in that layout counts as an earlier release's. A marked one repairs nothing by
  itself, and is answered in this release's layout, within its own ranges and keys. Its records are
  asked for again, whole, and its lists of keys are compared again, which can take two more turns.
- An earlier release isn't asked for its losing edit before it's sent the winner. So it drops an edit
  with a lower revision, which is only kept if it arrives here.
- `conflicts` prints a key as `list` does, so that it can be given to `settle`.
- A deleted record's key is kept for good, since an office that was out of touch would otherwise bring
  the record back.
- Keys and values are UTF-8 of any length, with no CR or LF. A key has no tab and isn't empty. Keys
  are compared byte by byte. A key, a value or a bound that isn't UTF-8 is refused.
- A checksum covers each record's key, revision, value and kept edits, and a count includes deleted
  records. So two stores that list the same lines may still differ, until an exchange.
- A checksum doesn't cover what a record has replaced. So if two offices reach the same edit by
  different steps, neither learns the other's. One may then keep a third office's copy of such a step,
  until its next exchange with an office that knows better. But an office that's sent a record does
  tell the sender of any replaced edits that it lacks.
- Putting the value that a record already has changes nothing, not even its revision or its conflict.
- A load never deletes, and skips empty lines. A bad line or a repeated key refuses the whole file.
  Before any of that, it drops all the byte-order marks at the start of each line. Elsewhere in a line
  they're kept.
- `put`, `get` and `delete` take a key as it's typed, even one that starts with a byte-order mark. Such
  a key loses its mark if it's listed and loaded.
- Rule 2 goes by what each office held when it wrote its message. If a record is edited or repaired
  while messages are on their way, it may be sent needlessly, or have to wait for the next exchange.
- `answer` reads only the files in its inbox that end in `.msg` and aren't hidden. It leaves any
  that's damaged, can't be read, or was answered but can't be removed, names it on standard error, and
  answers the others. It then exits with 4 if one was damaged, and otherwise with 3. A message that's
  left is answered again by the next turn. Trouble with the store or the outbox stops the turn.
- Messages carry no names of offices, so use one inbox and one outbox for each other office.
- A single record, range or list of a range's keys that's over `--message-size` goes in a message of
  its own.
- A change that has to wait makes the empty folder `.change-waiting` in the store, and later readers
  wait for its lock on that. If it's killed, the folder does no harm, and the next change removes it.
  A command that can't make a folder there, and so couldn't save a journal, waits for a gap instead.
- `list` holds its lines in memory until it has read them all. `answer` and `sync` lock a store for
  one message at a time, so other commands may run in between. But if they had to wait for it, they
  keep it for about as long again, and answer more messages.
- A message's repairs are printed once the store is unlocked, so a kill before then can lose those
  lines of the report.
- The report gives each value as a JSON string, with control characters and direction marks escaped.
- A turn counts every file received, even a copy or a damaged one. It counts each different reply once,
  whichever messages led to it, and even if an earlier turn left the same file in the outbox.
- A change is saved once its journal is. If the page file then can't be written, the command warns and
  succeeds. The journal is part of the store until the next change or `compact`, so back up the whole
  folder.
- `compact` first checks all that `verify` does, and changes nothing in a damaged store. It doesn't
  rewrite a page file that has no free pages and wouldn't shrink. No other command compacts.
- The hidden file that a killed command was saving is the store's own, so `compact` counts it and
  removes it. A killed `compact` may leave one itself, and the folder is then larger until the next.
