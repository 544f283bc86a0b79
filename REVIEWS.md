# Reviews

## 2027-01-08, at aac6820

Two bugs, of which the first loses data. None was found in `compact`'s own work.

**Tried:** 518 drawn histories of four offices that load, settle, exchange and compact, against a
model in Python, with each compacted store weighed against a new office. `compact` on a million
records, long keys, a 100 MB value, an empty, cut or missing store, links, a store inside another,
files named like its own, a limit on file size, a kill, and beside other commands at once. Restores
across a `compact` with a journal left, odd keys and values, and builds of two earlier releases.

### Bugs

**1. A late offer from before an upgrade makes two upgraded offices lose an edit unseen.** Here `old`
is a build of 3ab42b5, the last release without conflicts.

    old init hq; old init field
    old put hq WP-1 working; old sync hq field
    old offer field to-hq                  # still on its way when both offices upgrade
    rangetree put hq WP-1 dry
    rangetree put hq WP-1 repaired
    rangetree put field WP-1 contaminated
    for round in 1 2; do
      rangetree answer hq to-hq to-field
      rangetree answer field to-field to-hq
    done
    rangetree sync hq field                # the new offer that README.md asks for
    rangetree conflicts field

- *Right answer:* both offices keep "contaminated", as they do if `rangetree` makes that offer. Rule 14
  in NOTES.md lets no edit be lost unseen, and rule 6 lets no late message undo one. README.md's limit
  is for edits that an earlier release made, passed on or held. No earlier release saw any of these
  three, and both offices run this one.
- *What it did:* the field printed `updated WP-1: "repaired", was "contaminated"`. The `sync` made 0
  repairs, `conflicts` printed nothing at either office, and the word is in neither page file.
- It also reaches an office that took no part. Let hq answer an old offer and the field answer the
  reply, when both already hold "repaired". Each reports 0 repairs. A third office's "contaminated", at
  revision 2, is then dropped in the same way by an ordinary `sync` with the field.

**2. Output that can't be written exits with 101 (minor).** Run `rangetree list hq > /dev/full`, as
when a listing is saved to a full disk. `get` and `compact` do the same.

- *Right answer:* 3, which README.md gives for a file that can't be written. It has no code 101.
- *What it did:* it printed "The program couldn't write its standard output." and exited with 101.

### Known gaps that could hurt, for the owner to decide

README.md or NOTES.md names each of these, and each was seen.

- **A new office that loads another's `list` can lose its edits unseen.** hq puts "working", "dry" and
  "repaired". The new office loads hq's list, and then puts "dry". That counts as hq's old "dry", so
  `sync` says `updated`, and keeps no conflict. NOTES.md only warns that such edits "can lose".
- **An edit from before an upgrade drops a later one unseen.** hq reaches revision 3 under the earlier
  release, and upgrades. The field's "contaminated", made by this release at revision 2, isn't kept.
- **An earlier release's journal still damages a restored backup.** `compact` and `verify` refuse the
  store, but a `put` succeeds, removes the journal and makes the damage permanent.
- **Offices that reach one edit by different steps can report a false conflict.** One goes by "dry" to
  "repaired" and another by "broken", and they sync. The second then keeps a third office's "dry", and
  later prints `settled`, though nobody settled it.
- **A killed `compact` leaves the folder larger.** Its hidden file outlasts later edits, and so goes
  into backups, until the next `compact`.
- **A message whose name was put in capitals on the way is passed over.** With only `….MSG` in the
  inbox, `answer` sends nothing and exits with 0, which can be taken to mean that the offices agree.
- **A huge key slows the whole store.** Keys may be any length. With a 4 MB key that sorts first, setting
  up an office from a million records takes three minutes, and not 1.3 seconds, compacted or not. A real
  register is unlikely to have one, so it isn't counted as a bug.
