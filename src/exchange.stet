// Carrying out an exchange through folders of message files, and reporting on it.
import codec
import file_details
import io
import sha256
import ./key_range { KeyRange }
import ./message { Message, Packer }
import ./reconcile { Tuning }
import ./refusal { Refused }
import ./session { Output }
import ./tree { Tree }

pub const default_parts = 8
pub const default_message_size = 65_536

// These files were left in the inbox. All but the damaged and unreadable ones have been answered.
pub data LeftInInbox {
  damaged: List<Text> = [],
  unreadable: List<io.Error> = [],
  unremovable: List<io.Error> = [],
}

type Traffic { messages: Int = 0, bytes: Int = 0 }

fn Traffic.add(edit self, size: Size) {
  @messages += 1
  @bytes += size
}

fn Traffic.text(self) -> Text {
  "{@messages.with_noun("message", "messages")} ({@bytes} bytes)"
}

// A folder, and the size of each different file that this run has written in it.
type Outbox { folder: Path, sizes: Map<Text, Size> = Map() }

fn Outbox.sent(self) -> Traffic {
  Traffic { messages: @sizes.size, bytes: @sizes.values().sum() }
}

fn repairs_text(repairs: Int) -> Text { repairs.with_noun("repair", "repairs") }

// Commits one message's repairs, reports each after the label, and returns the replies.
fn respond(
  edit office: Tree,
  received: Message,
  tuning: Tuning,
  label: Str,
  edit repairs: Int,
  edit output: Output,
) -> List<List<u8>> {
  claim if succeeds and received.kind is not :marked { Tree.write returned _ }

  // An edit that this release sent without what it replaced never passes for an earlier release's.
  claim if received.kind is :marked { Tree.write never called }

  response = reconcile.answer(edit office, received, tuning)
  for arrival in response.arrivals {
    if arrival.is_repair() { repairs += 1 }
    for line in arrival.report() { output.add_line("{label}{line}") }
  }

  response.replies
}

fn post(edit outbox: Outbox, messages: [List<u8>]) {
  claim if succeeds {
    every contents in messages { io.save(data: contents, durable: true) returned _ }
  }

  claim before io.save(path, contents, _) { path == message_path(old outbox.folder, contents) }
  claim never uses files except [io.save]

  for contents in messages {
    io.save(message_path(outbox.folder, contents), contents)
    outbox.sizes[message_name(contents)] = contents.size
  }
}

fn message_path(outbox: Path, contents: [u8]) -> Path { "{outbox}/{message_name(contents)}" }

// A file is named by its contents, so a repeated run doesn't make a second copy.
fn message_name(contents: [u8]) -> Text { "{codec.hex(sha256.sha256(contents)[..8])}.msg" }

// A message can only replace one that's still waiting if 64 bits of their hashes are the same.
pub proof fn names_tell_messages_apart(a: [u8], b: [u8]) {
  claim if message_name(a) == message_name(b) { sha256.sha256(a)[..8] == sha256.sha256(b)[..8] }
}

// Hidden files are ones that a save or a file transfer hasn't finished.
fn is_message_name(name: Str) -> Bool { name.ends_with(".msg") and not name.starts_with(".") }

pub fn offer(store: Path, range: KeyRange, outbox_folder: Path) {
  opening = opening_messages(store, range)
  io.make_folders(outbox_folder)
  var outbox = Outbox { folder: outbox_folder }
  post(edit outbox, opening)
  Console.print("sent {outbox.sent().text()}")
}

fn opening_messages(store: Path, range: KeyRange) -> List<List<u8>> {
  var out = Packer(default_message_size)
  session.run(
    store,
    :reading,
    (edit office, edit _) => reconcile.offer(edit office, range, edit out),
  )
  out.finish()
}

// Answers and removes each message in the inbox. If this is interrupted, it can just be run again.
pub fn answer(store: Path, inbox: Path, outbox_folder: Path, tuning: Tuning) {
  claim never uses files except [files.read, tree.open, io.make_folders, answer_file]

  // A store that's missing or damaged is reported even if there's nothing to answer.
  session.run(store, :reading, (edit _, edit _) => {})
  names = io.list_names(inbox).filter(name => is_message_name(name))
  io.make_folders(outbox_folder)
  if io.is_same_file(inbox, outbox_folder) {
    fail Refused { reason: "the inbox can't also be the outbox" }
  }

  var outbox = Outbox { folder: outbox_folder }
  var repairs = 0, received = Traffic {}, left = LeftInInbox {}
  session.change_for_each(store, names, (name, edit office, edit output) => {
    file: Path = "{inbox}/{name}"
    found = read_message(file) catch e { return left.unreadable.push(e) }
    incoming = found else return
    received.add(incoming.size)
    intact = incoming.message else return left.damaged.push(name)
    refusal = answer_file(edit office, file, intact, edit outbox, tuning, edit repairs, edit output)
    if refusal is some(e) { left.unremovable.push(e) }
  })

  Console.print("{repairs_text(repairs)}, received {received.text()}, sent {outbox.sent().text()}")
  if left != (LeftInInbox {}) { fail left }
}

// A file in the inbox. It has no message if it's damaged.
type Incoming { size: Size, message: Message? }

// Returns none if another run has answered the message since it was listed.
fn read_message(file: Path) -> Incoming? {
  if file_details.metadata(file, follow: false) is none { return none }
  opened = file_details.open_regular_file(file)
  Incoming { size: opened.size(), message: message.decode_file(opened) }
}

// Returns the error if the message was answered but can't be removed.
fn answer_file(
  edit office: Tree,
  file: Path,
  received: Message,
  edit outbox: Outbox,
  tuning: Tuning,
  edit repairs: Int,
  edit output: Output,
) -> io.Error? {
  // A message isn't removed until its repairs are committed and its replies are saved.
  claim before remove_message(_) {
    any respond returned replies { post(messages: replies) returned _ }
  }

  claim never uses files except [respond, post, remove_message]

  post(edit outbox, respond(edit office, received, tuning, "", edit repairs, edit output))
  remove_message(file) catch e { return e }
  none
}

// This has a name so that the claim above can tell it from the removal of a journal.
fn remove_message(file: Path) { io.remove(file) }

// Runs a whole exchange between two stores on this machine, with the same messages in memory.
pub fn sync(first: Path, second: Path, tuning: Tuning) {
  var in_transit = opening_messages(first, KeyRange {})
  var repairs = 0, exchanged = Traffic {}, turns = 0
  while not in_transit.is_empty() {
    // Only one store is locked at a time, so syncs in opposite directions can't deadlock.
    store = if turns % 2 == 0 { second } else { first }
    label = "{store.display()}: "
    var replies = List<List<u8>>()
    session.change_for_each(store, in_transit, (contents, edit office, edit output) => {
      exchanged.add(contents.size)
      received = message.decode(contents) else panic("a message that was just packed reads back")
      replies.append(respond(edit office, received, tuning, label, edit repairs, edit output))
    })

    in_transit = replies
    turns += 1
  }

  turns_text = turns.with_noun("turn", "turns")
  Console.print("{repairs_text(repairs)}, exchanged {exchanged.text()} in {turns_text}")
}
