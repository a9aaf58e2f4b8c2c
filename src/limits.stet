// How many zones can be in use at once. Unlike the geometry, this can change during a session.

// A limit that's none doesn't apply. This takes any numbers, since the device judges the limits
// that it's sent by itself.
pub data Limits { max_open: Int? = none, max_active: Int? = none }

// The limits that a session can go by.
pub type ValidLimits = Limits where are_positive(it) and not open_exceeds_active(it)

pub type LimitKind = open | active
pub type OpenExceedsActive {}

fn are_positive(limits: Limits) -> Bool {
  if limits.max_open is some(open) and open < 1 { return false }
  if limits.max_active is some(active) and active < 1 { return false }
  true
}

fn open_exceeds_active(limits: Limits) -> Bool {
  limits.max_open is some(open) and limits.max_active is some(active) and open > active
}

// Both the options and the `limit` command come through here, once they've refused a limit of 0.
pub fn Limits.validate(self) -> ValidLimits {
  require are_positive(self)
  claim succeeds == if @max_open is some(open) and @max_active is some(active) { open <= active }
  claim if succeeds { result == self }
  claim never panics

  if open_exceeds_active(self) { fail OpenExceedsActive {} }
  self
}

pub fn Limits.with_limit(self, kind: LimitKind, limit: Int) -> Limits {
  match kind {
    :open => Limits { ..self, max_open: limit }
    :active => Limits { ..self, max_active: limit }
  }
}
