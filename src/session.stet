// The one way to use a store. Nothing is printed while it's locked, since whoever reads the output
// may be waiting for that lock, as in a loop that lists the records and edits some of them.
import ./pager { Access }
import ./tree { Tree }

// Lines that are printed once the store has been closed.
pub type Output { text: Text = "" }

pub fn Output.add_line(edit self, line: Str) {
  @text.add(line)
  @text.push('\n')
}

// Opens the store for the work, and then prints the work's output, even if it has failed.
pub fn run<E>(store: Path, access: Access, work: fn(edit Tree, edit Output) fails E) {
  claim never uses Console except [Output.print]

  var output = Output {}
  {
    var opened = tree.open(store, access)
    work(edit opened, edit output)
  } catch failure {
    output.print()
    fail failure
  }

  output.print()
}

// Changes the store for each item, and lets other commands in between. But it keeps the store for
// as long as it had to wait for it, or else it might wait for a round of listings before every
// item.
pub fn change_for_each<T, E>(store: Path, items: [T], work: fn(T, edit Tree, edit Output) fails E) {
  var done = 0
  while done < items.size {
    asked = Clock.monotonic()
    run(store, :writing, (edit opened, edit output) => {
      granted = Clock.monotonic()
      for item in items[done..] {
        work(item, edit opened, edit output)
        done += 1
        if Clock.monotonic() - granted >= granted - asked { break }
      }
    })
  }
}

fn Output.print(self) {
  lines = @text.strip_suffix("\n") else return
  Console.print(lines)

  // What's left in the buffer might be written under the next lock. Lost output is reported on
  // exit.
  _ = Stdout.flush()
}
