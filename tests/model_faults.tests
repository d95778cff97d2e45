// A plain model of scripted errors, in which each fault counts down.
import faketree { Error, Fault, Operation, Reason }
import ./model { Model, is_under }

data Countdown { fault: Fault, to_pass: Int, to_strike: Int, has_struck: Bool = false }

// The real paths where a call lands. A deleted file is at the one that it last had.
pub data Reach { paths: List<Text>, is_deleted: Bool = false }

pub type Script { countdowns: List<Countdown>, pub power_cut: Error? = none }

pub fn Script.new() -> Script { Script { countdowns: [] } }

pub fn Script.add(edit self, fault: Fault) {
  to_strike = fault.times else Int.max_value()
  @countdowns.push(Countdown { fault, to_pass: fault.after, to_strike })
}

pub fn Script.unused(self) -> List<Fault> {
  @countdowns.filter(countdown => not countdown.has_struck).map(countdown => countdown.fault)
}

// Takes a call that would otherwise succeed, and returns the reason if it's struck.
pub fn Script.strike(edit self, model: Model, operation: Operation, reached: Reach) -> Reason? {
  for edit countdown in @countdowns {
    if countdown.to_pass > 0 or countdown.to_strike == 0 { continue }
    if not is_for(countdown.fault, model, operation, reached) { continue }
    countdown.to_strike -= 1
    countdown.has_struck = true
    return countdown.fault.reason
  }

  for edit countdown in @countdowns {
    if is_for(countdown.fault, model, operation, reached) { countdown.to_pass -= 1 }
  }

  none
}

fn is_for(fault: Fault, model: Model, operation: Operation, reached: Reach) -> Bool {
  is_implied = fault.operations.is_empty() and operation != :close
  if not is_implied and not fault.operations.has(operation) { return false }
  path = fault.path else return true
  leads_to_any(model, path, reached.paths)
    or (reached.is_deleted
      and leads_to_any(model.cleared_for(reached.paths[0]), path, reached.paths))
}

fn leads_to_any(model: Model, path: Str, reached: [Text]) -> Bool {
  for follows_last in [false, true] {
    top = model.destination(path, follows_last) catch _ { continue }
    if reached.any(real_path => is_under(real_path, top)) { return true }
  }

  false
}
