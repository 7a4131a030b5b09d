// The match clock, which counts playing time. The referee ends each half, so a half has no length.

pub type Phase = before_kick_off | running | stopped | interval | full_time

// The entries that change the clock. `reopen` is what the end of a half means at full time.
pub type Whistle = kick_off | stop | restart | end_half | full_time | reopen

// The clock at one moment. Halves after the second are extra time.
pub data MatchClock {
  phase: Phase = :before_kick_off,
  half: Int = 0,
  played: Duration = 0s,  // in the whole match
  played_before_half: Duration = 0s,
}

// Returns none if the whistle makes no sense in this phase.
table next_phase(phase: Phase, whistle: Whistle) -> Phase? {
  :before_kick_off or :interval     | :kick_off  => :running
  :running                          | :stop      => :stopped
  :stopped                          | :restart   => :running
  :running or :stopped              | :end_half  => :interval
  :running or :stopped or :interval | :full_time => :full_time
  :full_time                        | :reopen    => :interval
  _                                 | _          => none
}

pub fn MatchClock.after_waiting(self, elapsed: Duration) -> MatchClock {
  claim result.played == if @phase is :running { @played + elapsed } else { @played }

  if @phase is :running { MatchClock { ..self, played: @played + elapsed } } else { self }
}

pub fn MatchClock.after_whistle(self, whistle: Whistle) -> MatchClock? {
  // No whistle adds or loses playing time, and only a kick-off or a restart sets the clock running.
  claim if result is some(next) {
    next.played == @played and (next.phase is :running) == (whistle is :kick_off | :restart)
  }

  phase = try next_phase(@phase, whistle)
  if whistle is not :kick_off { return MatchClock { ..self, phase } }
  MatchClock { phase, half: @half + 1, played: @played, played_before_half: @played }
}

pub fn MatchClock.time_in_half(self) -> Duration { @played - @played_before_half }

// Writes a time such as 7:05, dropping any part of a second.
pub fn format_time(time: Duration) -> Text {
  "{time.seconds() / 60}:{(time.seconds() % 60).zero_pad(2)}"
}

// Reads minutes and seconds, as in 7:05.
pub fn parse_time(text: Str) -> Duration? {
  (minute_digits, some(second_digits)) = text.cut(':') else return none
  minutes = try u32.of(try minute_digits.parse_digits(10))
  seconds = try second_digits.parse_digits(10)
  if second_digits.size != 2 or seconds >= 60 { return none }
  Duration.from_seconds(Int(minutes) * 60 + Int(seconds))
}
