// Taking turns at a store.
//
// The lock on its folder is all that keeps commands apart, but readers that overlap could hold that
// for ever. So a change that has to wait locks a gate, at which later readers stop. The gate is an
// empty folder, since that can be locked without permission to write it. It only decides who goes
// first, so no trouble with it fails a command.
import io

const gate_check_interval = 10ms
const quiet_wait = 10s

fn gate_path(store: Path) -> Path { "{store}/.change-waiting" }

pub fn lock_to_read(store: Path) -> io.Lock {
  _gate: io.Lock? = io.lock("{gate_path(store)}/", shared: true) catch _ { none }
  io.lock("{store}/", shared: true)
}

pub fn lock_to_write(store: Path) -> io.Lock {
  var gate: Gate? = none, waited = 0s
  loop {
    lock = io.lock("{store}/", gate_check_interval) catch io.Error { reason: :busy, .. } {
      // Another change or a restore may have removed the gate.
      if not (gate is some(held) and held.is_in(store)) {
        _ = gate.take()
        gate = close_gate(store) catch _ { none }
      }

      waited += gate_check_interval
      if waited == quiet_wait {
        Log.line("rangetree: waiting for the lock on {store.display()}")
      }

      continue
    }

    _ = io.remove_folder_if_empty(gate_path(store), durable: false) catch _ {}
    return lock
  }
}

type Gate { identity: io.Stat, _lock: io.Lock }

fn close_gate(store: Path) -> Gate {
  // This waits for `flock STORE`, under which nothing in the folder may change.
  reading = io.lock("{store}/", shared: true)
  io.make_folders(gate_path(store), durable: false)
  _ = take reading

  folder = io.Folder.open_to_edit(gate_path(store))
  Gate { identity: folder.stat() else fail folder.error("", :missing), _lock: folder.lock() }
}

fn Gate.is_in(self, store: Path) -> Bool {
  found = io.stat(gate_path(store)) catch _ { none }
  found is some(stat) and stat.is_same_file(@identity)
}
