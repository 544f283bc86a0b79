// Carrying out an exchange through folders of message files, and reporting on it.
import codec
import file_details
import io
import sha256
import ./edits { Refused }
import ./key_range { KeyRange }
import ./message { Item, Packer }
import ./reconcile { Parts }
import ./session { Output }
import ./tree { Tree }

pub const default_parts = 8
pub const default_message_size = 65_536

pub data Tuning { parts: Parts, message_size: Size }

// These files were left in the inbox. All but the damaged and unreadable ones have been answered.
pub data LeftInInbox {
  damaged: List<Text> = [],
  unreadable: List<io.Error> = [],
  unremovable: List<io.Error> = [],
}

type Traffic { messages: Int = 0, bytes: Int = 0 }

fn Traffic.add(edit self, size: Size) {
  @messages += 1
  @bytes += size
}

fn Traffic.text(self) -> Text {
  "{@messages.with_noun("message", "messages")} ({@bytes} bytes)"
}

type Tally { repairs: Int = 0, sent: Traffic = Traffic {} }

fn Tally.repairs_text(self) -> Text { @repairs.with_noun("repair", "repairs") }

// Commits one message's repairs, reports each after the label, and returns the replies.
fn respond(
  edit office: Tree,
  items: [Item],
  tuning: Tuning,
  label: Str,
  edit tally: Tally,
  edit output: Output,
) -> List<List<u8>> {
  claim if succeeds { Tree.write returned _ }

  var out = Packer(tuning.message_size)
  for arrival in reconcile.answer(edit office, items, tuning.parts, edit out) {
    if arrival.is_repair() { tally.repairs += 1 }
    if arrival.report() is some(line) { output.add_line("{label}{line}") }
  }

  replies = out.finish()
  for reply in replies { tally.sent.add(reply.size) }
  replies
}

fn post(outbox: Path, messages: [List<u8>]) {
  claim if succeeds {
    every contents in messages { io.save(data: contents, durable: true) returned _ }
  }

  claim before io.save(path, contents, _) { path == message_path(outbox, contents) }
  claim never uses files except [io.save]

  for contents in messages { io.save(message_path(outbox, contents), contents) }
}

fn message_path(outbox: Path, contents: [u8]) -> Path { "{outbox}/{message_name(contents)}" }

// A file is named by its contents, so a repeated run doesn't make a second copy.
fn message_name(contents: [u8]) -> Text { "{codec.hex(sha256.sha256(contents)[..8])}.msg" }

// A message can only replace one that's still waiting if 64 bits of their hashes are the same.
pub proof fn names_tell_messages_apart(a: [u8], b: [u8]) {
  claim if message_name(a) == message_name(b) { sha256.sha256(a)[..8] == sha256.sha256(b)[..8] }
}

// Hidden files are ones that a save or a file transfer hasn't finished.
fn is_message_name(name: Str) -> Bool { name.ends_with(".msg") and not name.starts_with(".") }

pub fn offer(store: Path, range: KeyRange, outbox: Path) {
  opening = opening_messages(store, range)
  var sent = Traffic {}
  for contents in opening { sent.add(contents.size) }
  io.make_folders(outbox)
  post(outbox, opening)
  Console.print("sent {sent.text()}")
}

fn opening_messages(store: Path, range: KeyRange) -> List<List<u8>> {
  var out = Packer(default_message_size)
  session.run(
    store,
    :reading,
    (edit office, edit _) => reconcile.offer(edit office, range, edit out),
  )
  out.finish()
}

// Answers and removes each message in the inbox. If this is interrupted, it can just be run again.
pub fn answer(store: Path, inbox: Path, outbox: Path, tuning: Tuning) {
  claim never uses files except [files.read, tree.open, io.make_folders, answer_file]

  // A store that's missing or damaged is reported even if there's nothing to answer.
  session.run(store, :reading, (edit _, edit _) => {})
  names = io.list_names(inbox).filter(name => is_message_name(name))
  io.make_folders(outbox)
  if io.is_same_file(inbox, outbox) {
    fail Refused { reason: "the inbox can't also be the outbox" }
  }

  var tally = Tally {}, received = Traffic {}, left = LeftInInbox {}
  for name in names {
    file: Path = "{inbox}/{name}"
    session.run(store, :writing, (edit office, edit output) => {
      found = read_message(file) catch e { return left.unreadable.push(e) }
      incoming = found else return
      received.add(incoming.size)
      items = incoming.items else return left.damaged.push(name)
      refusal = answer_file(edit office, file, items, outbox, tuning, edit tally, edit output)
      if refusal is some(e) { left.unremovable.push(e) }
    })
  }

  Console.print("{tally.repairs_text()}, received {received.text()}, sent {tally.sent.text()}")
  if left != (LeftInInbox {}) { fail left }
}

// A file in the inbox. It has no items if it's damaged.
type Incoming { size: Size, items: List<Item>? }

// Returns none if another run has answered the message since it was listed.
fn read_message(file: Path) -> Incoming? {
  if file_details.metadata(file, follow: false) is none { return none }
  opened = file_details.open_regular_file(file)
  Incoming { size: opened.size(), items: message.decode_file(opened) }
}

// Returns the error if the message was answered but can't be removed.
fn answer_file(
  edit office: Tree,
  file: Path,
  items: [Item],
  outbox: Path,
  tuning: Tuning,
  edit tally: Tally,
  edit output: Output,
) -> io.Error? {
  // A message isn't removed until its repairs are committed and its replies are saved.
  claim before remove_message(_) {
    any respond returned replies { post(messages: replies) returned _ }
  }

  claim never uses files except [respond, post, remove_message]

  post(outbox, respond(edit office, items, tuning, "", edit tally, edit output))
  remove_message(file) catch e { return e }
  none
}

// This has a name so that the claim above can tell it from the removal of a journal.
fn remove_message(file: Path) { io.remove(file) }

// Runs a whole exchange between two stores on this machine, with the same messages in memory.
pub fn sync(first: Path, second: Path, tuning: Tuning) {
  var tally = Tally {}, in_transit = opening_messages(first, KeyRange {}), turns = 0
  for contents in in_transit { tally.sent.add(contents.size) }
  while not in_transit.is_empty() {
    // Only one store is locked at a time, so syncs in opposite directions can't deadlock.
    store = if turns % 2 == 0 { second } else { first }
    label = "{store.display()}: "
    var replies = List<List<u8>>()
    for contents in in_transit {
      items = message.decode(contents) else panic("a message that was just packed reads back")
      session.run(store, :writing, (edit office, edit output) => {
        replies.append(respond(edit office, items, tuning, label, edit tally, edit output))
      })
    }

    in_transit = replies
    turns += 1
  }

  turns_text = turns.with_noun("turn", "turns")
  Console.print("{tally.repairs_text()}, exchanged {tally.sent.text()} in {turns_text}")
}
