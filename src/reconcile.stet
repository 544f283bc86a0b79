// How two offices find their differences. A range whose summaries disagree is divided, until one
// side has so few records in it that it lists them. The other side then knows just which records to
// send and which to request.
//
// Nothing is remembered between messages, so a lost or repeated one can't confuse either side.
import ./conflict
import ./key_range { KeyRange }
import ./layout { Layout }
import ./message { Entry, Item, Kind, Message, Packer }
import ./model { Nodes, below, inside, is_sound_tree, register }
import ./record { Record }
import ./repair { Arrival, has_winner, is_union_of }
import ./summary { Checksum, Fingerprint, summarize_one }
import ./tree { Tree, is_stored, was_visited }

// How many parts a range is divided into. More take fewer turns, and more bytes.
pub type Parts = Int where it >= 2

pub data Tuning { parts: Parts, message_size: Size }

// What came of one message: the records that it brought, and the messages to send back.
pub data Response { arrivals: List<Arrival>, replies: List<List<u8>> }

// Opens an exchange.
pub fn offer(edit tree: Tree, range: KeyRange, edit out: Packer) {
  out.add(:summary(range, tree.summary(range).fingerprint(out.layout)))
}

// A mark shows that the sender runs this release, so the exchange carries on in its layout.
table reply_layout(kind: Kind) -> Layout {
  :earlier            => :earlier
  :marked or :current => :current
}

// Saves the repairs that one message brings, and packs its replies.
pub fn answer(edit tree: Tree, received: Message, tuning: Tuning) -> Response {
  // Whatever the message says, the store ends with the merge of its own records and the message's.
  claim every nodes: Nodes {
    if succeeds and received.kind is not :marked and is_stored(nodes, old tree.root) {
      is_sound_tree(nodes, tree.root)
        and is_union_of(
          register(nodes, tree.root),
          register(nodes, old tree.root),
          records_in(received.items),
        )
    }
  }

  // No summary is passed over.
  claim if succeeds { has_answered_summaries(received.items, tuning.parts) }

  Message { kind, items } = received
  var out = Packer(tuning.message_size, reply_layout(kind)), records = List<Record>()
  for done, item in items {
    invariant tree.root == old tree.root
    invariant kind is :marked or every record in records_in(items[..done]) { records.has(record) }
    invariant every nodes: Nodes {
      if is_stored(nodes, tree.root) {
        every record in records {
          records_in(items[..done]).has(record) or has_winner(register(nodes, tree.root), record)
        }
      }
    }

    match item {
      :summary(range, theirs) => answer_summary(edit tree, range, theirs, tuning.parts, edit out)
      :inventory(range, _) if kind is :marked => offer(edit tree, range, edit out)
      :inventory(range, entries) => answer_inventory(edit tree, range, entries, edit out)
      :request(key) => if tree.get(key) is some(record) { out.add(:record(record)) }
      :record(record) if kind is :marked => ask_again(edit tree, record, edit out)
      :record(record) => records.push(record)
      :replaced(key, stamps) => if tree.get(key) is some(held) {
        records.push(conflict.with_replaced(held, stamps))
      }
    }
  }

  // A marked message has left out its records' kept and replaced edits, so nothing is saved until
  // they come again whole.
  if kind is :marked { return Response { arrivals: [], replies: out.finish() } }

  arrivals = repair.receive(edit tree, records)
  for arrival in arrivals {
    if reply_to(arrival.theirs, arrival.merged, out.layout) is some(item) { out.add(item) }
  }

  Response { arrivals, replies: out.finish() }
}

// Asks for the whole of a record of which just the winner has come. Copies with the same winner may
// or may not keep the same edits, so those are compared first.
fn ask_again(edit tree: Tree, theirs: Record, edit out: Packer) {
  if tree.get(theirs.key)?.winner == theirs.winner {
    offer(edit tree, KeyRange.only(theirs.key), edit out)
  } else {
    out.add(:request(theirs.key))
  }
}

// What the sender of a copy lacks, as far as its layout can carry that.
fn reply_to(theirs: Record, merged: Record, layout: Layout) -> Item? {
  if layout is :earlier {
    return if merged.supersedes(theirs) { :record(merged) } else { none }
  }

  if not merged.has_same_edits(theirs) { return :record(merged) }
  if merged.replaced == theirs.replaced { return none }

  // The checksums now agree, so no later exchange would tell the sender of these.
  known = Set.of(theirs.replaced)
  unknown = merged.replaced.filter(stamp => not known.has(stamp))
  if unknown.is_empty() { none } else { :replaced(merged.key, unknown) }
}

spec fn records_in(items: [Item]) -> [Record] {
  items.flat_map(item => if item is :record(record) { [record] } else { [] })
}

spec fn has_answered_summaries(items: [Item], parts: Parts) -> Bool {
  every item in items {
    if item is :summary(range, theirs) {
      answer_summary(range: range, theirs: theirs, parts: parts) returned _
    }
  }
}

fn answer_summary(
  edit tree: Tree,
  range: KeyRange,
  theirs: Fingerprint,
  parts: Parts,
  edit out: Packer,
) {
  // Nothing is sent in reply unless this office's summary of the range differs.
  claim before Packer.add(_, _) {
    any Tree.summary(_, asked) returned ours {
      asked == range and ours.fingerprint(old out.layout) != theirs
    }
  }

  // And if it does differ, in any way, there's a reply.
  claim every nodes: Nodes {
    held = inside(register(nodes, old tree.root), range)
    if succeeds and is_stored(nodes, old tree.root) {
      theirs.describes(held, old out.layout) or Packer.add called
    }
  }

  // A range is divided as `--parts` says, and by its true count.
  claim before divide(_, whole, count, into) {
    whole == range
      and into == parts
      and any Tree.summary(_, asked) returned ours { asked == range and ours.count == count }
  }

  stored = tree.summary(range)
  ours = stored.fingerprint(out.layout)
  prove every nodes: Nodes {
    if is_stored(nodes, tree.root) {
      ours.describes(inside(register(nodes, tree.root), range), out.layout)
    }
  } by {
    summary.fingerprint_is_right(stored, inside(register(nodes, tree.root), range), out.layout)
  }

  if ours == theirs { return }

  if theirs == (Fingerprint {}) {
    send_range(edit tree, range, edit out)
  } else if ours.count <= parts {
    var entries = List<Entry>()
    tree.each_record(range, record => {
      checksum = checksum_of(record, out.layout)
      entries.push(Entry { key: record.key, revision: record.winner.revision, checksum })
    })

    out.add(:inventory(range, entries))
  } else {
    for done, part in divide(edit tree, range, ours.count, parts) {
      invariant done == 0 or Packer.add called

      offer(edit tree, part, edit out)
    }
  }
}

fn send_range(edit tree: Tree, range: KeyRange, edit out: Packer) {
  claim tree.root == old tree.root
  claim every nodes: Nodes {
    if succeeds and is_stored(nodes, tree.root) {
      every record in inside(register(nodes, tree.root), range) {
        Packer.add(item: :record(record)) called
      }
    }
  }

  tree.each_record(range, record => out.add(:record(record)))
  prove every record: Record {
    not was_visited(record) or Packer.add(item: :record(record)) called
  }
}

// Divides a range of `count` records into parts with nearly equal counts.
fn divide(edit tree: Tree, range: KeyRange, count: Size, parts: Parts) -> List<KeyRange> {
  require parts <= count

  // The parts run from one end of the range to the other, with no gap for a difference to hide in.
  claim if succeeds {
    result.size == parts
      and result[0].start == range.start
      and result[parts - 1].end == range.end
      and every at in 1..parts { result[at - 1].end == result[at].start }
  }

  // No part has more than its share of the records, so each has fewer than the whole. That's why an
  // exchange ends.
  claim tree.root == old tree.root
  claim every nodes: Nodes {
    all = register(nodes, tree.root)
    if succeeds and is_stored(nodes, tree.root) and inside(all, range).size == count {
      every part in result { is_share(inside(all, part).size, count, parts) }
    }
  }

  var ranges = List<KeyRange>(), start = copy range.start
  for part in 1..parts {
    invariant every nodes: Nodes {
      all = register(nodes, tree.root)
      if is_stored(nodes, tree.root) {
        below(all, start).size
            == below(all, range.start).size + records_before(part - 1, count, parts)
          and every earlier in ranges { is_share(inside(all, earlier).size, count, parts) }
      }
    }

    end = boundary_at(edit tree, range.start, records_before(part, count, parts))
    proof shares_are_even(part, count, parts)
    ranges.push(KeyRange { start, end })
    start = end
  }

  proof shares_are_even(parts, count, parts)
  ranges.push(KeyRange { start, end: range.end })
  ranges
}

spec fn is_share(size: Int, count: Size, parts: Parts) -> Bool {
  0 < size < count and size <= count.ceil_div(parts)
}

// How many of a range's records are in the parts before this one.
fn records_before(part: Size, count: Size, parts: Parts) -> Size {
  part * (count / parts) + min(part, count % parts)
}

proof fn shares_are_even(part: Size, count: Size, parts: Parts) {
  require 1 <= part <= parts <= count
  claim is_share(
    records_before(part, count, parts) - records_before(part - 1, count, parts),
    count,
    parts,
  )
  claim records_before(parts, count, parts) == count
}

// A key that has `position` records before it, counting from `start`.
fn boundary_at(edit tree: Tree, start: Str, position: Size) -> Text {
  claim tree.root == old tree.root
  claim every nodes: Nodes {
    all = register(nodes, tree.root)
    if succeeds and is_stored(nodes, tree.root) {
      below(all, result).size == below(all, start).size + position
    }
  } by {
    model.search_ends(
      register(nodes, tree.root),
      result,
      below(register(nodes, tree.root), start).size + position,
    )
  }

  before = tree.key_at(start, position - 1) else panic("a record comes before the boundary")
  after = tree.key_at(start, position) else panic("a record comes after the boundary")
  separator(before, after)
}

// The shortest prefix of `after` that sorts above `before`, which saves bytes when keys are long.
fn separator(before: Str, after: Str) -> Text {
  claim if before < after { before < result <= after }

  var prefix = ""
  for char in after.chars {
    invariant prefix + _rest == after

    if prefix > before { break }
    prefix.push_char(char)
  }

  prefix
}

fn answer_inventory(edit tree: Tree, range: KeyRange, entries: [Entry], edit out: Packer) {
  var unmatched = Map.of(entries, entry => (copy entry.key, entry))
  tree.each_record(range, ours => {
    match next_move(ours, unmatched.swap_remove(ours.key), out.layout) {
      :send => out.add(:record(ours))
      :request => out.add(:request(ours.key))
      :nothing => {}
    }
  })

  for entry in entries {
    if unmatched.has(entry.key) { out.add(:request(entry.key)) }
  }
}

fn checksum_of(record: Record, layout: Layout) -> Checksum {
  summarize_one(record).fingerprint(layout).checksum
}

type Move = send | request | nothing

// Two copies can only be merged with both in hand, so just one is sent. If the merge has more than
// that copy, it comes back.
fn next_move(ours: Record, theirs: Entry?, layout: Layout) -> Move {
  claim (result is :nothing)
    == (theirs is some(entry) and entry.checksum == checksum_of(ours, layout))

  entry = theirs else return :send
  if entry.checksum == checksum_of(ours, layout) { return :nothing }
  if entry.revision > ours.winner.revision { :request } else { :send }
}
