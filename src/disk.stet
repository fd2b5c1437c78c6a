// Tells a read that the disk *refused* from one that it answered.
//
// A refused read says nothing about the bytes, which may be sound once the disk works again. So
// unlike damage, it's never a reason to give data up.
import io

pub type Attempt<T> = answered(T) | refused(io.Error)

// For reading a page or a record in a store that's open. Any error counts as refused, since one
// bad page mustn't stop a request, whatever is wrong with it.
pub fn attempt<T>(read: fn() -> T fails io.Error) -> Attempt<T> {
  answer = read() catch e { return :refused(e) }
  :answered(answer)
}

// For reads that decide whether a whole file can be trusted. Only a failing disk's error counts as
// refused. Any other, such as a lack of permission, is for the operator to mend, so it's passed on.
pub fn attempt_or_fail<T>(read: fn() -> T fails io.Error) -> Attempt<T> fails io.Error {
  outcome = attempt(read)

  // A failing disk has no reason of its own, and is reported as `:other`.
  if outcome is :refused(e) and e.reason is not :other { fail e }
  outcome
}
