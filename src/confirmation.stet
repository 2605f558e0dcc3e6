// The second step of a suspension or a batch. It belongs to one connection, and is never saved.
import clock { random_id }
import ./refusal { Refusal }

pub const idle_minutes = 2

pub type Confirmation { pub readonly code: Text, pub readonly last_active: MonotonicTime }

pub fn Confirmation.new(code: Str, now: MonotonicTime) -> Confirmation {
  Confirmation { code, last_active: now }
}

// The code can't be known before the request for it has been sent, so it can't be typed ahead.
pub fn new_code() -> Text { random_id(1_000_000).zero_pad(6) }

pub fn Confirmation.has_expired(self, now: MonotonicTime) -> Bool {
  now - @last_active >= 1m * idle_minutes
}

// Call this at each command, which shows that the caller is still there.
pub fn Confirmation.note_activity(edit self, now: MonotonicTime) {
  // Coming back doesn't revive a confirmation that has expired.
  claim @last_active == if now - old @last_active < 2m { now } else { old @last_active }

  if not @has_expired(now) { @last_active = now }
}

pub fn Confirmation.verify(self, code: Str, now: MonotonicTime) {
  // **Idleness.** It takes the right code, from a caller who hasn't been idle for two minutes.
  claim succeeds == (code == @code and now - @last_active < 2m)

  if @has_expired(now) { fail Refusal.expired }
  if code != @code { fail Refusal.wrong_code }
}
