// The rangetree command.
import cli
import io
import system
import ./arguments { refuse_option_as_value, typed, typed_value }
import ./damage { Damaged }
import ./draft
import ./edits { Change }
import ./exchange { LeftInInbox }
import ./key_range { KeyRange }
import ./lines
import ./page { PageSize }
import ./pager
import ./quoting { quoted }
import ./reconcile { Parts, Tuning }
import ./record { RecordKey, Value }
import ./refusal { Refused }
import ./repair
import ./session
import ./tree
import ./verify { verify }

// Records only change by an edit, a settlement or a repair, so their claims cover every command.
claim never uses pager.Pager.commit except [edits.apply, edits.settle, repair.receive]

// The only other way to the page file is `compact`, which keeps the records as they are.
claim never uses draft.Draft.save except [pager.Pager.replace_file]
claim never uses pager.Pager.replace_file except [tree.Tree.compact]
claim never uses tree.Tree.compact except [compact]

// So no command prints while it has a store locked.
claim never uses pager.open except [session.run]

// Keeps a register in a page tree, and repairs the differences between two copies of it.
type Command =
  | init(store: cli.File, Paging)  // make an empty store in a folder
  | put(store: cli.File, key: RecordKey, value: cli.AnyText)  // add or change a record
  | delete(store: cli.File, key: RecordKey)  // delete a record
  | load(store: cli.File, file: cli.FileOrDash)  // put each line of KEY, tab, VALUE, in one commit
  | settle(store: cli.File, key: RecordKey, value: cli.AnyText?, Settling)  // end a conflict
  | get(store: cli.File, key: RecordKey)  // print a record's value
  | list(store: cli.File, Bounds)  // print the records in key order
  | conflicts(store: cli.File, Bounds)  // print each edit that has lost and is kept
  | summary(store: cli.File, Bounds)  // print a range's count and checksum
  | verify(store: cli.File)  // recompute every stored summary, and check every page
  | compact(store: cli.File)  // pack the store, and give the rest of its space back
  | offer(store: cli.File, outbox: cli.File, Bounds)  // write the message that opens an exchange
  | answer(store: cli.File, inbox: cli.File, outbox: cli.File, Answering)  // repair, and reply
  | sync(store: cli.File, other: cli.File, Answering)  // run a whole exchange between two stores

Command is cli.Cli

data Paging {
  page_size: PageSize = page.default_size,  // bytes in a page
}

Paging is cli.Cli

data Settling {
  delete: Bool,  // delete the record, in place of giving it a value
}

Settling is cli.Cli

data Bounds {
  start: Text?,  // begin at this key
  end: Text?,    // stop before this key
}
  where (if start is some(low) and end is some(high) { low <= high } else { true }),
    "--from is after --to"

Bounds is cli.Cli { start as "--from KEY", end as "--to KEY" }

fn Bounds.range(self) -> KeyRange {
  start = typed(@start else "")
  end = @end else return KeyRange { start }
  KeyRange { start, end: typed(end) }
}

data Answering {
  parts: Parts = exchange.default_parts,  // divide a range that disagrees into this many
  message_size: Size = exchange.default_message_size,  // the most bytes in one message
}

Answering is cli.Cli

fn Answering.tuning(self) -> Tuning { Tuning { parts: @parts, message_size: @message_size } }

data NoSuchRecord { key: Text }
data NoConflict { key: Text }

fn put(store: Path, key: RecordKey, value: Value) {
  session.run(store, :writing, (edit register, edit _) => {
    _ = edits.apply(edit register, [Change { key, value }])
  })
}

fn delete(store: Path, key: RecordKey) {
  session.run(store, :writing, (edit register, edit _) => {
    if edits.apply(edit register, [Change { key, value: none }]) == 0 { fail NoSuchRecord { key } }
  })
}

fn settle(store: Path, key: RecordKey, argument: cli.AnyText?, options: Settling) {
  value: Value? = match (argument, options.delete) {
    (some(text), false) => typed_value(text)
    (none, true) => none
    else => fail Refused { reason: "settle needs either a value or --delete" }
  }

  session.run(store, :writing, (edit register, edit _) => {
    if not edits.settle(edit register, Change { key, value }) { fail NoConflict { key } }
  })
}

fn load(store: Path, file: Path?) {
  // The input is read before the store is locked, since it may be piped from `list`.
  var changes = lines.read_changes(file)
  line_count = changes.size
  session.run(store, :writing, (edit register, edit output) => {
    changed = edits.apply(edit register, replace(edit changes, []))
    output.add_line("{changed} changed, {line_count - changed} unchanged")
  })
}

fn get(store: Path, key: RecordKey) {
  session.run(store, :reading, (edit register, edit output) => {
    value = register.get(key)?.winner.value else fail NoSuchRecord { key }
    output.add_line(value)
  })
}

fn list(store: Path, range: KeyRange) {
  session.run(store, :reading, (edit register, edit output) => {
    register.each_record(range, record => {
      if record.winner.value is some(value) { output.add_line("{record.key}\t{value}") }
    })
  })
}

fn print_conflicts(store: Path, range: KeyRange) {
  session.run(store, :reading, (edit register, edit output) => {
    register.each_record(range, record => {
      for loser in record.kept {
        output.add_line("{record.key}\t{quoted(record.winner.value)}\t{quoted(loser.value)}")
      }
    })
  })
}

fn print_summary(store: Path, range: KeyRange) {
  session.run(store, :reading, (edit register, edit output) => {
    summary = register.summary(range).fingerprint(:current)
    output.add_line("{summary.count} {summary.checksum.hex()}")
  })
}

fn print_verdict(store: Path) {
  session.run(store, :reading, (edit register, edit output) => {
    totals = verify(edit register)
    records = "{totals.records.with_noun("record", "records")}, {totals.deletions} deleted"
    pages = "{totals.used_pages.with_noun("page", "pages")}, {totals.free_pages} free"
    output.add_line("ok: {records}, {totals.levels.with_noun("level", "levels")}, {pages}")
  })
}

fn compact(store: Path) {
  // A damaged store is left as it is.
  claim before tree.Tree.compact(_) { verify returned _ }

  session.run(store, :writing, (edit register, edit output) => {
    _ = verify(edit register)
    before = register.pager.size_on_disk()
    register.compact()
    output.add_line("{register.pager.size_on_disk()} bytes, was {before}")
  })
}

fn run(command: Command) {
  // No other command compacts by itself.
  claim if command is not :compact(_) { compact never called }

  match command {
    :init(store, paging) => pager.create(store.path(), paging.page_size)
    :put(store, key, value) => put(store.path(), typed(key), typed_value(value))
    :delete(store, key) => delete(store.path(), typed(key))
    :load(store, file) => load(store.path(), file.path())
    :settle(store, key, value, options) => settle(store.path(), typed(key), value, options)
    :get(store, key) => get(store.path(), typed(key))
    :list(store, bounds) => list(store.path(), bounds.range())
    :conflicts(store, bounds) => print_conflicts(store.path(), bounds.range())
    :summary(store, bounds) => print_summary(store.path(), bounds.range())
    :verify(store) => print_verdict(store.path())
    :compact(store) => compact(store.path())
    :offer(store, outbox, bounds) => exchange.offer(store.path(), bounds.range(), outbox.path())
    :answer(store, inbox, outbox, options) => {
      exchange.answer(store.path(), inbox.path(), outbox.path(), options.tuning())
    }
    :sync(store, other, options) => exchange.sync(store.path(), other.path(), options.tuning())
  }
}

// README.md gives these to users. cli exits with the same code for bad input.
table Trouble | exit_code: u8 {
  not_found   | 1
  bad_input   | 2
  file_error  | 3
  damage      | 4
}

fn report_error(trouble: Trouble, message: Str) -> u8 {
  io.report(trouble.exit_code, "rangetree: {system.unquoted_line(message)}")
}

fn report_left(left: LeftInInbox) -> u8 {
  for e in left.unreadable { _ = report_error(:file_error, e.unquoted()) }
  for e in left.unremovable {
    _ = report_error(:file_error, "answered, but can't be removed: {e.unquoted()}")
  }

  if left.damaged.is_empty() { return Trouble.file_error.exit_code }
  report_error(:damage, "damaged, and left in the inbox: {left.damaged.join(", ")}")
}

fn run_and_report() -> u8 {
  words = Env.args()
  {
    refuse_option_as_value(words.map(word => word[..]))

    // If `read` printed the help, it would exit before main could see whether that was written.
    run(cli.read<Command>("rangetree", prints_help: false))
  } catch failure {
    return match failure {
      cli.Error(e) => cli.report(e)
      NoSuchRecord(e) => report_error(:not_found, "no record has the key {e.key}")
      NoConflict(e) => report_error(:not_found, "no conflict for the key {e.key}")
      Refused(e) => report_error(:bad_input, e.reason)
      io.Error(e) => report_error(:file_error, e.unquoted())
      Damaged(e) => report_error(:damage, "the store is damaged: {e.problem}")
      LeftInInbox(e) => report_left(e)
    }
  }

  0
}

fn main() -> u8 {
  exit_code = run_and_report()

  // A flush fails if any of the output was lost, however long ago. The runtime sees to a closed
  // pipe.
  if exit_code == 0 and Stdout.flush() is :failed(reason) and reason is not :closed {
    return report_error(:file_error, "standard output can't be written: {reason}")
  }

  exit_code
}
