// Standard streams that go wrong, for tests that run main.
import tasks

// A reader that takes nothing for a while, each time that it's given an update.
pub data SlowReader { delay: Duration }

pub SlowReader is Stdout {
  fn write(self, _data: [u8]) { panic("an ordinary print would block the whole program") }
  forward flush

  fn write_unbuffered(self, data: [u8], more_ms: Int) -> Stdout.write_unbuffered {
    if tasks.sleep(@delay) is not :woke { return :canceled }
    Stdout.write_unbuffered(data, more_ms)
  }
}

// An input that fails where it would have ended, as a terminal does when it hangs up.
pub data BrokenInput {}

pub BrokenInput is Stdin {
  forward open_file, stat_file

  fn read(self, max_bytes: Int) -> Stdin.read {
    answer = Stdin.read(max_bytes)
    if answer is :closed { :failed(:denied) } else { answer }
  }

  fn read_into(self, edit into: [u8]) -> Stdin.read_into {
    answer = Stdin.read_into(edit into)
    if answer is :closed { :failed(:denied) } else { answer }
  }
}
