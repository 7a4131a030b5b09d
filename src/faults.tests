// Standard streams that go wrong, for tests that run main.
import tasks

// A reader that takes nothing for a while, each time that it's given an update.
pub data SlowReader { delay: Duration }

pub SlowReader is Stdout {
  fn write(self, _data: [u8]) { panic("an ordinary print would block the whole program") }
  forward flush

  fn write_unbuffered(self, data: [u8], more_ms: Int) -> Stdout.write_unbuffered {
    if tasks.sleep(@delay) is not :woke { return :canceled }
    Stdout.write_unbuffered(data, more_ms)
  }
}
