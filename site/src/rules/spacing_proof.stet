// Proves that judging each car as it's sent finds just the runs that are over a limit.
part of spacing

// Wherever a run is over its limit, one of that run's cars was reported as a breach when it was
// sent.
pub proof fn no_run_is_missed(line: [Car], from: Int, to: Int, option: Option, limits: Limits) {
  require is_over(line, from, to, option, limits.of(option))
  claim any at in from..to { breaches(line[..at], line[at], limits).has(option) }

  // The run's last car with the option is the one that was reported.
  last = to - 1
  prove from <= last
  if line[last].has(option) {
    start = max(to - limits.of(option).run, 0)
    prove line[..last][start..] == line[start..from] + line[from..last]
    prove breaches(line[..last], line[last], limits).has(option)
  } else {
    no_run_is_missed(line, from, last, option, limits)
  }
}

// A car is only reported if it ends a run that really is over the limit.
pub proof fn no_false_alarm(line: [Car], at: Int, option: Option, limits: Limits) {
  require 0 <= at < line.size and breaches(line[..at], line[at], limits).has(option)
  claim is_over(line, max(at + 1 - limits.of(option).run, 0), at + 1, option, limits.of(option))
}
