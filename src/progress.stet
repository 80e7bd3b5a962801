// Progress messages. They go to standard error, so that standard output is just the report. A task
// of their own writes them, so that a reader who has paused can't hold up a withdrawal.
import exec
import io
import net
import system
import tasks

// How long the report waits for the last messages to be read.
const reader_patience = 2s

const changed = tasks.Notify.new()

shared port Unwritten = Lines { add, first, drop_first }
default Unwritten = Lines {}

type Lines { lines: Deque<Text> = Deque() }

fn Lines.add(edit self, take line: Text) { @lines.push_back(line) }

fn Lines.first(self) -> Text? { @lines.first() }

fn Lines.drop_first(edit self) { _ = @lines.pop_front() }

pub fn say(message: Str) {
  Unwritten.add("{system.unquoted_line(message)}")
  changed.wake_all()
}

// Writes what `work` says, as it runs.
pub fn showing<T>(work: fn() -> T) -> T {
  tasks.cancel_when(
    () => {
      outcome = work()
      _ = changed.wait_until(reader_patience, () => Unwritten.first() is none)
      outcome
    },
    () => write_lines(),
  )
}

// Runs until it's canceled.
fn write_lines() {
  stream = Exec.standard_stream(:error)
  while changed.wait_for_item(() => Unwritten.first()) is :ok(line) {
    match stream {
      :ok(conn) => _ = Net.write(conn, "{line}\n")  // If it's closed, there's nobody to tell.
      :failed(_) => io.print_error(line)            // This can block, but it's all that's left.
    }

    Unwritten.drop_first()
    changed.wake_all()
  }
}
