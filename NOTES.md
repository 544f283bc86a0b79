# Notes

## Open questions
None.

## Rules that must always hold
1. Equal records give equal range checksums, however the pages happen to be split.
2. A range whose count and checksum agree is never sent, and nor is a record that both offices hold.
3. After any kill, every stored summary equals the one recomputed from the records beneath it.
4. A change is saved whole or not at all, and one that was reported as saved is never lost.
5. After a finished exchange, both offices hold the newest revision that either had of each record.
6. A late, repeated or damaged message never undoes an edit or brings back a deleted record.
7. A range that disagrees always gets a reply, and once the edits stop, every exchange ends.
8. No message replaces a different one that's still waiting in an outbox.
9. Offices upgrade at different times, so stores and messages from an earlier release still read. One
   with an unknown magic number is reported as damaged.
10. No command writes to standard output while it has a store locked, so it can be piped into others
    that use the store.
11. A leftover journal never damages a restored backup, within the limit in README.md, and a store's
    own journal is never refused.
12. One entry in an inbox never keeps the others from being answered.
13. The messages and bytes that a turn reports as sent are those of the different files that it wrote.

## Other rules
- Each record counts its revisions. When two offices change one record the higher count wins, so no
  office needs a correct clock. At equal counts a value beats a deletion, the value that sorts last
  beats the other, and the report calls it a conflict. Otherwise it's an ordinary update, even if the
  winning edit was made earlier. So a new office that loads another's `list` starts every count at 1,
  and its first edits can lose to older values.
- A deleted record's key is kept for good, since an office that was out of touch would otherwise bring
  the record back.
- Keys and values are UTF-8 of any length, with no CR or LF. A key has no tab and isn't empty. Keys
  are compared byte by byte. A key, a value or a bound that isn't UTF-8 is refused.
- A checksum covers each record's key, revision and value, and a count includes deleted records. So
  two stores that list the same lines may still differ, until an exchange.
- Putting the value that a record already has changes nothing, not even its revision.
- A load never deletes, and skips empty lines. A bad line or a repeated key refuses the whole file.
  Before any of that, it drops all the byte-order marks at the start of each line. Elsewhere in a line
  they're kept.
- `put`, `get` and `delete` take a key as it's typed, even one that starts with a byte-order mark. Such
  a key loses its mark if it's listed and loaded.
- Rule 2 goes by what each office held when it wrote its message. If a record is edited or repaired
  while messages are on their way, it may be sent needlessly, or have to wait for the next exchange.
- `answer` reads only the files in its inbox that end in `.msg` and aren't hidden. It leaves any
  that's damaged, can't be read, or was answered but can't be removed, names it on standard error, and
  answers the others. It then exits with 4 if one was damaged, and otherwise with 3. A message that's
  left is answered again by the next turn. Trouble with the store or the outbox stops the turn.
- Messages carry no names of offices, so use one inbox and one outbox for each other office.
- A single record, range or list of a range's keys that's over `--message-size` goes in a message of
  its own.
- `list` holds its lines in memory until it has read them all. `answer` and `sync` lock a store for
  one message at a time, so other commands may run in between.
- A message's repairs are printed after it's answered, so a kill before then can lose those lines of
  the report.
- The report gives each value as a JSON string, with control characters and direction marks escaped.
- A turn counts every file received, even a copy or a damaged one. It counts each different reply once,
  whichever messages led to it, and even if an earlier turn left the same file in the outbox.
- A change is saved once its journal is. If the page file then can't be written, the command warns and
  succeeds. The journal is part of the store until the next change, so back up the whole folder.
