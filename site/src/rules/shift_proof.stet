// Proves that a shift has every breach on record, and no other.
part of shift

// The spacing rule for a whole shift. A release has a breach on its record just when its car has
// the option and ends a run that's over the limit, wherever that run began.
pub proof fn breaches_are_recorded(shift: Shift, at: Size, option: Option) {
  require at < shift.releases.size

  spec end = shift.inherited + at + 1
  spec limit = shift.limits.of(option)

  claim shift.releases[at].breaches.has(option)
    == (shift.line[end - 1].options.has(option)
      and spacing.is_over(shift.line, max(end - limit.run, 0), end, option, limit))
}

// So no run goes over its limit unnoticed, unless the last shift's cars alone took it over.
pub proof fn no_overload_is_missed(shift: Shift, from: Int, to: Int, option: Option) {
  spec limit = shift.limits.of(option)

  require spacing.is_over(shift.line, from, to, option, limit)
  require not spacing.is_over(shift.line, from, min(to, shift.inherited), option, limit)

  claim any at, it in shift.releases {
    from <= shift.inherited + at < to and it.breaches.has(option)
  }

  // The run's last car with the option is the one that has the breach.
  if shift.line[to - 1].has(option) {
    breaches_are_recorded(shift, to - 1 - shift.inherited, option)
  } else {
    no_overload_is_missed(shift, from, to - 1, option)
  }
}
