import system { FakeDisk }

with Fs, Disk, FileInfo, FileControl = FakeDisk.new()

test "no message replaces another that's waiting, and a repeated one makes no second file" {
  messages = List.filled_by(1000, number => "message {number}".into_bytes())
  io.make_folders("outbox")
  var outbox = Outbox { folder: "outbox" }
  post(edit outbox, messages[..510])
  post(edit outbox, messages[490..])

  names = io.list_names("outbox")
  expect names.size == messages.size and names.all(name => is_message_name(name))
  expect names.map(name => io.read("outbox/{name}")).sorted() == messages.sorted()
}
