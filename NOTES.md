# Notes

## Open questions
- **Whose edit wins when two offices change the same record?** The spec doesn't say. Each record
  counts its revisions, and the higher count wins, so no office needs a correct clock. At equal
  counts a value beats a deletion, the value that sorts last beats the other, and the report calls
  it a conflict. If one office edited the record more often than the other, its edit wins as an
  ordinary update, even if it was made earlier. The report shows the value that was replaced.
- **May a deleted record ever be forgotten?** For now its key stays in the store for good, since an
  office that was out of touch would otherwise bring the record back.

## Rules that must always hold
1. Equal records give equal range checksums, however the pages happen to be split.
2. A range whose count and checksum agree is never sent, and nor is a record that both offices hold.
3. After any kill, every stored summary equals the one recomputed from the records beneath it.
4. A change is saved whole or not at all, and one that was reported as saved is never lost.
5. After a finished exchange, both offices hold the newest revision that either had of each record.
6. A late, repeated or damaged message never undoes an edit or brings back a deleted record.
