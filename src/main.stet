// Updates go to standard output, and everything that's meant for the scorer to standard error.
import cli
import exec { Exec }
import io
import queue
import sockets
import system
import tasks
import unix
import ./desk { Desk, Output }
import ./feed { Feed, Update }
import ./screen { Screen }
import ./setup { Draft, Setup }

// How often the feed is checked while nothing is being typed.
const tick = 100ms

// How long an update may take after a signal. `as_cleanup` allows the same to one that has begun.
const time_to_write = 5s

type Files = List<cli.File> where it.size > 0
type Hold = Duration where it >= 0s, "can't be negative"

// Expands a rugby scorer's shorthand into live score updates.
//
// Each FILE has squad lists or the scoring table. Type one entry on each line:
//   N7T       a team's letter, a shirt number and a scoring code
//   N7Y, N7R  a yellow or a red card
//   K, H, F   kick off a half, end a half, full time
//   H         after F, reopen the match
//   S, G      stop the clock, go again
//   G-40      play resumed 40 seconds ago, and likewise K-40 and S-40
//   U, U4     undo the latest entry, or entry 4
//   4=N2T     amend entry 4, a score or a card, to be N2T
//   ?         list the entries, the clock and the score
data Options {
  files: Files,
  hold: Hold = 5s,  // how long an entry waits before it's published
  replay: Bool,     // don't wait, but read each line's time from its start, as in: 1:12 N7T
}

Options is cli.Cli { files as "FILE" }

type Failure = bad_input(Text) | lost_output(Text)

fn read_setup(files: [cli.File]) -> Setup {
  var draft = Draft.new()
  for file in files {
    text = io.read_text(file.path()) catch e { fail Failure.bad_input(e.unquoted()) }
    draft.add_file(text) catch line {
      fail Failure.bad_input("{file.text()}:{line.number}: {line.problem.message}")
    }
  }

  draft.finish() catch problem { fail Failure.bad_input(problem.message) }
}

spec fn for_followers(outputs: [Output]) -> [u8] {
  outputs.flat_map(output => if output is :update(text) { "{text}\n".bytes } else { [] })
}

// This goes on after a signal, which cancels only the reading of input.
fn print_outputs(edit desk: Desk, screen: Screen) {
  // Standard output gets each update once and in order, and none of the scorer's notes.
  claim if succeeds {
    any Desk.take_outputs returned taken { io.printed() == for_followers(taken) }
  }

  outputs = desk.take_outputs()
  for done, output in outputs {
    invariant io.printed() == for_followers(outputs[..done])

    match output {
      :note(text) => screen.show(text)
      :update(text) => write_update("{text}\n") catch e {
        fail Failure.lost_output("updates are no longer being published: {e.unquoted()}")
      }
    }
  }
}

// After a signal, each update gets its own time, since the notes before it may have been held up.
fn write_update(line: Str) {
  if tasks.is_canceled() {
    tasks.uncanceled(time_to_write, () => io.write_stdout(line))
  } else {
    as_cleanup(() => io.write_stdout(line))
  }
}

// The match goes on while a laptop is asleep, and Clock.monotonic wouldn't count that time.
fn real_time() -> Duration { 1us * (unix.Process.read_clock(:since_boot) / 1000) }

data Typed { at: Duration, line: Text }

fn typed_now(line: Str) -> Typed { Typed { at: real_time(), line } }

// Runs until the input ends or a signal arrives.
fn each_line(handle: fn(Str) fails Failure) {
  io.each_stdin_line(line => handle(line.utf8_lossy())) catch io.Error(e) {
    if e.reason is not :canceled { fail Failure.bad_input(e.unquoted()) }
  }
}

// Queues each line as it's typed. A failure is returned, so that it doesn't cancel the other task.
fn queue_lines(backlog: fn(take queue.Request<Typed>) -> queue.Response<Typed>) -> Failure? {
  var failure: Failure? = none
  each_line(line => { _ = queue.put(backlog, typed_now(line)) }) catch e { failure = e }

  // A blank line marks the time at which the input ended.
  _ = queue.try_put(backlog, typed_now(""))
  queue.close(backlog)
  failure
}

// Waits for a line. If none is typed for a tick, a blank one moves the time on.
fn next_line(backlog: fn(take queue.Request<Typed>) -> queue.Response<Typed>) -> Typed? {
  _ = tasks.uncanceled(tick, () => queue.wait_for_item(backlog))
  match queue.try_pop(backlog) {
    :ok(typed) => typed
    :not_yet => typed_now("")
    :done => none
  }
}

// Lines are timed in a task of their own, so that a slow write can't change the match clock. The
// backlog has no limit, since a line that had to wait for room would be timed late.
fn follow_live(edit desk: Desk, screen: Screen) {
  started = real_time()
  (_, failure) = queue.Queue<Typed>.new(Size.largest()).with_handle(backlog => {
    tasks.all(
      () => while next_line(backlog) is some(typed) {
        desk.advance_to(typed.at - started)
        desk.enter(typed.line)
        print_outputs(edit desk, screen)
      },
      () => queue_lines(backlog),
    )
  })

  if failure is some(e) { fail e }
}

fn replay(edit desk: Desk, screen: Screen) {
  each_line(line => {
    desk.enter_timed(line)
    print_outputs(edit desk, screen)
  })
}

fn read_entries(edit desk: Desk, screen: Screen, options: Options) {
  // The wait isn't cut short while an undo can still come.
  claim Feed.stop_waiting never called

  if options.replay { replay(edit desk, screen) } else { follow_live(edit desk, screen) }
}

spec fn came_from_feed(update: Update) -> Bool {
  Feed.next_update returned some(update)
    or Feed.undo returned some(update)
    or Feed.amend returned some(update)
}

fn run(options: Options) -> u8 {
  claim before Desk.new(_, hold) { hold == options.hold }
  claim if succeeds { Desk.finish called }
  claim after read_entries failed :bad_input(_) { Desk.finish called }
  claim after Desk.finish returned _ { print_outputs called }

  // Followers get only what the feed has given out since the update before, and so nothing twice.
  claim never uses Stdout except [print_outputs]
  claim before Desk.publish(_, update) {
    came_from_feed(update) and after Desk.publish returned _ { came_from_feed(update) }
  }

  // An ordinary print blocks every task, so lines that were typed meanwhile would be timed late.
  // There's none during a match, unless the system gives no other way to write to standard error.
  claim never uses Stdout except [io.write_stdout]
  claim never uses Log except [io.print_error]
  claim before io.print_error(_) { Exec.standard_stream(:error) returned :failed(_) }

  var desk = Desk.new(read_setup(options.files), options.hold)
  screen = Screen.open()
  read_entries(edit desk, screen, options) catch e {
    if e is :bad_input(_) { finish(edit desk, screen) }
    fail e
  }

  finish(edit desk, screen)
  if desk.has_refused_any { 1 } else { 0 }
}

// However the input ends, the entries that were still waiting are published.
fn finish(edit desk: Desk, screen: Screen) {
  desk.finish()
  print_outputs(edit desk, screen)
}

fn report(failure: Failure) -> u8 {
  match failure {
    :bad_input(message) => io.report(2, "sideline: {system.unquoted_line(message)}")
    :lost_output(message) => io.report(3, "sideline: {system.unquoted_line(message)}")
  }
}

// Returns a moment after the signal, so that an undo that was typed just before it is still read.
fn wait_for_signal(signals: sockets.SignalQueue) -> unix.SignalKind? {
  kind = try signals.next()
  _ = tasks.sleep(tick)
  kind
}

fn main() -> u8 {
  options = cli.read<Options>("sideline") catch e { return cli.report(e) }
  (exit_code, signal) = sockets.receive_signals([:int, :term, :hup], signals => {
    tasks.race(() => run(options) catch e { report(e) }, () => wait_for_signal(signals))
  })

  if signal is some(kind) { Signals.exit_with_signal(kind) }
  exit_code
}
