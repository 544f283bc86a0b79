// These tests build faulty trees by hand, with valid CRCs, as a bug in the engine might.
import system { FakeDisk }
import ./chain { add_chain }
import ./damage { Damaged }
import ./node { Node }
import ./record { plain_record }

with Fs, Disk, FileInfo, FileControl = FakeDisk.new()

fn add(edit store: Pager, contents: Node) -> Link {
  number = add_chain(edit store, contents.encode())
  Link { first_key: contents.first_key(), page: number, summary: contents.summary() }
}

fn add_leaf(edit store: Pager, keys: [Str]) -> Link {
  add(edit store, :leaf(keys.map(key => plain_record(key, 1, "working"))))
}

// Verifies a store whose root has the links that `build` returns.
fn verify_built<E>(build: fn(edit Pager) -> List<Link> fails E) -> Totals {
  pager.create("store", 128)
  var store = pager.open("store", :writing)
  links = build(edit store)
  root = add(edit store, :branch(links))
  store.commit(root.page, root.summary)
  _ = take store

  var opened = tree.open("store", :reading)
  verify(edit opened)
}

test "a sound tree is counted" {
  totals =
    verify_built((edit store) => [add_leaf(edit store, ["a", "b"]), add_leaf(edit store, ["c"])])
  expect totals == Totals { records: 3, levels: 2, used_pages: 3 }
}

test "a wrong count, checksum or first key is found" {
  mistake = each(0..5)
  expect verify_built((edit store) => {
    var link = add_leaf(edit store, ["a"])
    match mistake {
      0 => link.summary.count = 2
      1 => link.summary.winners.low ^= 1
      2 => link.summary.winners.high ^= 1
      3 => link.summary.kept.low ^= 1
      else => link.first_key = "aa"
    }

    [link, add_leaf(edit store, ["b"])]
  }) fails Damaged { problem: "page 1 doesn't match the summary in its branch" }
}

test "leaves that overlap are found" {
  expect verify_built((edit store) => [
    add_leaf(edit store, ["a", "b"]),
    add_leaf(edit store, ["b"]),
  ]) fails Damaged { problem: "page 2 is out of order" }
}

test "leaves on different levels are found" {
  expect verify_built((edit store) => {
    deep: List<Link> = [add_leaf(edit store, ["a"]), add_leaf(edit store, ["b"])]
    [add(edit store, :branch(deep)), add_leaf(edit store, ["c"])]
  }) fails Damaged { problem: "page 4 is a leaf on the wrong level" }
}

test "a lost page is found" {
  expect verify_built((edit store) => {
    _ = add_leaf(edit store, ["lost"])
    [add_leaf(edit store, ["a"]), add_leaf(edit store, ["b"])]
  }) fails Damaged { problem: "page 1 is neither free nor in use" }
}
