# Reviews

Of the bugs below, only the path that ends in `/.` is still open. Two of the gaps have been closed too:
a mistyped `--delete`, and loading a key with a NUL.

## 2027-01-08, at aac6820

Two bugs, of which the first loses data. None was found in `compact`'s own work.

**Tried:** 518 drawn histories of four offices that load, settle, exchange and compact, against a
model in Python, with each compacted store weighed against a new office. `compact` on a million
records, long keys, a 100 MB value, an empty, cut or missing store, links, a store inside another,
files named like its own, a limit on file size, a kill, and beside other commands at once. Restores
across a `compact` with a journal left, odd keys and values, and builds of two earlier releases.

### Bugs

**1. A late offer from before an upgrade makes two upgraded offices lose an edit unseen.** Here `old`
is a build of 3ab42b5, the last release without conflicts.

    old init hq; old init field
    old put hq WP-1 working; old sync hq field
    old offer field to-hq                  # still on its way when both offices upgrade
    rangetree put hq WP-1 dry
    rangetree put hq WP-1 repaired
    rangetree put field WP-1 contaminated
    for round in 1 2; do
      rangetree answer hq to-hq to-field
      rangetree answer field to-field to-hq
    done
    rangetree sync hq field                # the new offer that README.md asks for
    rangetree conflicts field

- *Right answer:* both offices keep "contaminated", as they do if `rangetree` makes that offer. Rule 14
  in NOTES.md lets no edit be lost unseen, and rule 6 lets no late message undo one. README.md's limit
  is for edits that an earlier release made, passed on or held. No earlier release saw any of these
  three, and both offices run this one.
- *What it did:* the field printed `updated WP-1: "repaired", was "contaminated"`. The `sync` made 0
  repairs, `conflicts` printed nothing at either office, and the word is in neither page file.
- It also reaches an office that took no part. Let hq answer an old offer and the field answer the
  reply, when both already hold "repaired". Each reports 0 repairs. A third office's "contaminated", at
  revision 2, is then dropped in the same way by an ordinary `sync` with the field.

**2. Output that can't be written exits with 101 (minor).** Run `rangetree list hq > /dev/full`, as
when a listing is saved to a full disk. `get` and `compact` do the same.

- *Right answer:* 3, which README.md gives for a file that can't be written. It has no code 101.
- *What it did:* it printed "The program couldn't write its standard output." and exited with 101.

### Known gaps that could hurt, for the owner to decide

README.md or NOTES.md names each of these, and each was seen.

- **A new office that loads another's `list` can lose its edits unseen.** hq puts "working", "dry" and
  "repaired". The new office loads hq's list, and then puts "dry". That counts as hq's old "dry", so
  `sync` says `updated`, and keeps no conflict. NOTES.md only warns that such edits "can lose".
- **An edit from before an upgrade drops a later one unseen.** hq reaches revision 3 under the earlier
  release, and upgrades. The field's "contaminated", made by this release at revision 2, isn't kept.
- **An earlier release's journal still damages a restored backup.** `compact` and `verify` refuse the
  store, but a `put` succeeds, removes the journal and makes the damage permanent.
- **Offices that reach one edit by different steps can report a false conflict.** One goes by "dry" to
  "repaired" and another by "broken", and they sync. The second then keeps a third office's "dry", and
  later prints `settled`, though nobody settled it.
- **A killed `compact` leaves the folder larger.** Its hidden file outlasts later edits, and so goes
  into backups, until the next `compact`.
- **A message whose name was put in capitals on the way is passed over.** With only `….MSG` in the
  inbox, `answer` sends nothing and exits with 0, which can be taken to mean that the offices agree.
- **A huge key slows the whole store.** Keys may be any length. With a 4 MB key that sorts first, setting
  up an office from a million records takes three minutes, and not 1.3 seconds, compacted or not. A real
  register is unlikely to have one, so it isn't counted as a bug.

## 2027-01-08, a second look, at 40296a7

Two more bugs, neither of which loses data. The code hasn't changed, so the two above are still open.

**Tried:** 2,559 drawn histories of two to four offices, through message files that were late, lost,
repeated or sent to the wrong office, with offers of ranges and the smallest parts and messages. Half
were checked against a model of what each edit had replaced. A quarter mixed in two earlier releases,
and were only checked to end in agreement. 1,714 runs of seven commands with a system call made to
fail, with and without a journal left. Write-protected files, signals, closed streams, mistyped options,
odd paths and odd names in an inbox. Twelve loops at once on three stores, one of which kept being
replaced under `flock`. A million random keys with the smallest and largest pages, and writes beside
readers. A real power loss and a network disk weren't tried.

### Bugs

**1. Readers that overlap keep every edit and exchange waiting, for as long as they go on.** Here hq
has a million records, and one `list` takes 0.3 seconds.

    for i in 1 2 3 4; do
      timeout 120 sh -c 'while rangetree list hq > /dev/null; do :; done' &
      sleep 0.1
    done
    sleep 1; time rangetree put hq WP-0000001 broken

- *Right answer:* the `put` ends within a second or so, after the listings that were under way.
  README.md says that commands that run at once take turns.
- *What it did:* hundreds of later listings went first, and the `put` took 119 seconds, until the loops
  stopped. It said to "end the run that has" the lock, though no run had it for long.
- Two such loops are enough to hold up an exchange. A `sync` of 100,000 differences takes 4 seconds by
  itself. Beside them it took 152, and only ended once they had stopped. Four loops of `get` did no harm.

**2. A store whose path ends in `/.` can't be used (minor).** Run `rangetree init hq`, and then
`rangetree list hq/.`, as a script does with `"$PWD/$dir"` when `dir` is `.`.

- *Right answer:* the listing, since that's the same folder. `.`, `..` and `hq/` all work, and so does
  an inbox or an outbox that ends in `/.`.
- *What it did:* `list`, `put` and `compact` exited with 3, and printed "(an invalid path, …): the path
  or the operation is invalid", which doesn't say which path. `init new/.` made the folder, and then
  failed in the same way.

### Known gaps that could hurt, for the owner to decide

Each follows from a rule in README.md or NOTES.md, and each was seen.

- **A second report of the same fault is dropped with no conflict.** Both offices hold "working". hq
  puts "dry" and then "repaired". Later the field finds the well dry again, and puts "dry". That counts
  as hq's old edit, so `sync` prints `updated WP-1: "repaired", was "dry"`, and keeps nothing. This is
  the first gap above, but it needs no new office, only a register with a few usual values.
- **A mistyped `--delete` settles the conflict with that word.** `settle hq WP-1 --delet` exits with 0
  and prints nothing. The record's value is then "--delet", and both edits are gone, at every office
  that it reaches. `-d` does the same, and so does `settle hq -- WP-1 --delete`.
- **A write-protected page file doesn't protect the store, and makes it slow.** After
  `chmod a-w hq/pages`, each change warns and succeeds, and rewrites a journal that keeps growing.
  Setting up an office from a million records takes 71 seconds, and not 3, and leaves them all in the
  journal. Anyone may read that journal (mode 644), even if only its owner may read the page file.
- **A key with a NUL byte can be loaded, but never deleted.** `printf '\0\0WP-9\tdry\n' | rangetree load
  hq -` adds one, as a file that a crash partly filled with zeros might. No argument can hold a NUL, so
  `get`, `delete` and `settle` can't name it, and a load never deletes.
