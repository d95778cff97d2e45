// Scripted errors, which are called faults here. A fault matches a call if its operations do, and
// so does its path if it has one. core/matching.stet decides that of a path.
part of faketree

// An error to give to some of a run's calls. It only matches a call that would otherwise have
// succeeded, and the call that it strikes changes nothing.
pub data Fault {
  // Once `:power_cut` has struck, every later call gives it too, and no fault counts those calls.
  reason: Reason = :device_error,
  // If none are listed, it matches all but `close`. Striking that leaves the handle open, so a run
  // would be blamed for a leak that it couldn't help.
  operations: List<Operation> = [],
  // If there's a path, it only matches a call that lands at or below it, by whatever spelling.
  // Links in this path are resolved at the time of each call, so the run may be what makes them.
  // A copy lands at both of its ends.
  // A deleted file is at the real path that it last had, whatever is moved or made afterward.
  path: Text? = none,
  // The number of matching calls that succeed first.
  after: Size = 0,
  // The number of calls that it then strikes, or none for all of them.
  times: Size? = 1,
}

// Whether a fault that lists these operations is for a kind of call.
fn operations_match(listed: [Operation], operation: Operation) -> Bool {
  if listed.is_empty() { operation != :close } else { listed.has(operation) }
}

Fault is Shown {
  fn text(self) -> Text {
    names = @operations.map(operation => operation.name)
    calls = if names.is_empty() { "any call" } else { names.join(" or ") }
    place = if @path is some(path) { " at {printed(path)}" } else { "" }
    "{@reason.name} for {calls}{place}, after {@after}"
  }
}

// Adds a fault, which counts calls from now on. If several are due at one call, the earliest
// strikes it, and the others wait for the next.
pub fn Run.script(edit self, take fault: Fault) { @schedule.add(fault) }

// Fails if a fault strikes a call that lands there, and otherwise counts the call.
fn Run.admit(edit self, call: Call, landing: Landing) fails Error {
  claim identical(@tree, old @tree)
    and identical(@judge, old @judge)
    and identical(@disk, old @disk)

  // Only a fault that strikes with that reason cuts the power.
  claim if fails error and error.reason == :power_cut {
    @power_cut == error
  } else {
    @power_cut == old @power_cut
  }

  reason = @schedule.strike(@tree.store, call.operation, landing) else return
  if reason == :power_cut { @power_cut = call.error(reason) }
  fail call.error(reason)
}

// Like `admit`, for a call that has looked its path up and found its answer.
fn Run.admit_lookup(edit self, call: Call, last_link: LastLink) fails Error {
  @admit(call, Landing.of_lookup(@tree.store, call.path, last_link))
}
