// Whether a visitor is still at the exhibit.

const patience = 2m

// `last_sign` is none while nobody is there.
pub type Presence { pub readonly last_sign: MonotonicTime? = none }

pub fn Presence.new() -> Presence { Presence {} }

pub fn Presence.notice(edit self, now: MonotonicTime) {
  claim @last_sign == now

  @last_sign = now
}

// This is true once for each visit, when there's been no sign of the visitor for two minutes.
pub fn Presence.has_just_left(edit self, now: MonotonicTime) -> Bool {
  claim result == (old @last_sign is some(sign) and now - sign >= 120s)
  claim @last_sign == if result { none } else { old @last_sign }

  last = @last_sign else return false
  if now - last < patience { return false }
  @last_sign = none
  true
}
