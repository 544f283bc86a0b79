// The one way to use a store. Nothing is printed while it's locked, since whoever reads the output
// may be waiting for that lock, as in a loop that lists the records and edits some of them.
import ./pager { Access }
import ./tree { Tree }

// Lines that are printed once the store has been closed.
pub type Output { text: Text = "" }

pub fn Output.add_line(edit self, line: Str) {
  @text.add(line)
  @text.push('\n')
}

// Opens the store for the work, and then prints the work's output, even if it has failed.
pub fn run<E>(store: Path, access: Access, work: fn(edit Tree, edit Output) fails E) {
  claim never uses Console except [Output.print]

  var output = Output {}
  {
    var opened = tree.open(store, access)
    work(edit opened, edit output)
  } catch failure {
    output.print()
    fail failure
  }

  output.print()
}

fn Output.print(self) {
  lines = @text.strip_suffix("\n") else return
  Console.print(lines)

  // What's left in the buffer might be written under the next lock. Lost output is reported on
  // exit.
  _ = Stdout.flush()
}
