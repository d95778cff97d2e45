// A plain model of scripted errors, in which each fault counts down.
import faketree { Error, Fault, Operation }
import ../helpers/steps { Step }
import ./files { Model, Trail, is_under }

data Countdown { fault: Fault, to_pass: Int, to_strike: Int, has_struck: Bool = false }

// The real paths where a call lands. A deleted file is at the one that it last had.
data Reach { paths: List<Text>, is_deleted: Bool = false }

pub type Scripts { countdowns: List<Countdown>, pub readonly power_cut: Error? = none }

pub fn Scripts.new() -> Scripts { Scripts { countdowns: [] } }

pub fn Scripts.add(edit self, fault: Fault) {
  to_strike = fault.times else Int.max_value()
  @countdowns.push(Countdown { fault, to_pass: fault.after, to_strike })
}

pub fn Scripts.unused(self) -> List<Fault> {
  @countdowns.filter(countdown => not countdown.has_struck).map(countdown => countdown.fault)
}

// Takes a step that would otherwise succeed, with the model before it and the trail that it would
// leave. Returns its error if it's struck.
pub fn Scripts.strike(edit self, model: Model, step: Step, trail: Trail) -> Error? {
  (operation, reached) = (step.operation(), reach_of(step, model, trail))
  for edit countdown in @countdowns {
    if countdown.to_pass > 0 or countdown.to_strike == 0 { continue }
    if not is_for(countdown.fault, model, operation, reached) { continue }
    countdown.to_strike -= 1
    countdown.has_struck = true
    path = step.given_path(model, is_power_cut: false)
    error = Error { operation, path, reason: countdown.fault.reason }
    if error.reason == :power_cut { @power_cut = error }
    return error
  }

  for edit countdown in @countdowns {
    if is_for(countdown.fault, model, operation, reached) { countdown.to_pass -= 1 }
  }

  none
}

fn reach_of(step: Step, model: Model, trail: Trail) -> Reach {
  if step.action == :copy_file {
    return Reach {
      paths: [model.destination(step.path, true), model.destination(step.other, true)],
    }
  }

  if not trail.touched.is_empty() { return Reach { paths: trail.touched.keys() } }
  if step.action.is_by_handle {
    if model.deleted_at(step.handle) is some(path) {
      return Reach { paths: [path], is_deleted: true }
    }

    opened = model.handles[step.handle] else panic("the step would succeed")
    return Reach { paths: [model.path_of(opened.file) else panic("it isn't deleted")] }
  }

  follows_last = step.action is not :read_link | :stat_no_follow | :rename
  Reach { paths: [model.landing(step.path, follows_last)] }
}

fn is_for(fault: Fault, model: Model, operation: Operation, reached: Reach) -> Bool {
  is_implied = fault.operations.is_empty() and operation != :close
  if not is_implied and not fault.operations.has(operation) { return false }
  path = fault.path else return true
  leads_to_any(model, path, reached.paths)
    or (reached.is_deleted
      and leads_to_any(model.cleared_for(reached.paths[0]), path, reached.paths))
}

fn leads_to_any(model: Model, path: Str, reached: [Text]) -> Bool {
  for follows_last in [false, true] {
    top = model.destination(path, follows_last) catch _ { continue }
    if reached.any(real_path => is_under(real_path, top)) { return true }
  }

  false
}
