// Dated exceptions, each of which lets a machine differ from its build in one way.
import time { Date }
import ./software { Difference }

// Both `from` and `until` are days on which the exception counts.
pub data Exception { allows: Difference, from: Date? = none, until: Date, reason: Text = "" }

// `expired` is as much a fault as `unexcused`, and only adds how the fault came about.
pub type Verdict = excused(Exception) | expired(Exception) | unexcused

fn Exception.is_in_force(self, today: Date) -> Bool { (@from else today) <= today <= @until }

// Judges a difference by its machine's exceptions. Of several, it names the one that ends last.
pub fn verdict(difference: Difference, granted: [Exception], today: Date) -> Verdict {
  claim (result is :excused(_)) == any exception in granted {
    exception.allows == difference
      and not (exception.until < today)
      and not (exception.from is some(first) and today < first)
  }

  // An expired exception excuses nothing.
  claim if result is :excused(cited) {
    granted.has(cited) and cited.allows == difference and today <= cited.until
  }

  claim if result is :expired(cited) {
    granted.has(cited) and cited.allows == difference and cited.until < today
  }

  relevant = granted.filter(exception => exception.allows == difference)
  current = relevant.filter(exception => exception.is_in_force(today))
  if last_to_end(current) is some(exception) { return :excused(exception) }

  past = relevant.filter(exception => exception.until < today)
  if last_to_end(past) is some(exception) { :expired(exception) } else { :unexcused }
}

fn last_to_end(granted: [Exception]) -> Exception? {
  granted.max_by(exception => (exception.until, exception.reason))
}
