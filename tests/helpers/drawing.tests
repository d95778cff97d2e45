// Draws random paths, steps and faults.
import faketree { Fault, OpenMode, Operation, Reason }
import random
import ../model/files { Model }
import ./steps { Action, Step }

// There are few names, so that calls meet each other. One starts with another, and the rare ones
// are on either side of the longest that a disk allows.
pub fn random_name(edit rng: random.Rng) -> Text {
  common: List<Text> = ["a", "a", "a", "ab", "ab", "ab", "c", "c", "..", "."]
  rare: List<Text> = ["{"é".repeat(127)}a", "é".repeat(128)]
  if rng.below(16) == 0 { rare[rng.below(rare.size)] } else { common[rng.below(common.size)] }
}

fn random_path(edit rng: random.Rng) -> Text {
  steps = List.filled_by(1 + rng.below(2) + rng.below(2), _ => random_name(edit rng))
  if rng.below(2) == 0 { "/{steps.join("/")}" } else { steps.join("/") }
}

pub fn random_step(edit rng: random.Rng, model: Model) -> Step {
  // Half of the paths are of entries that exist, or few calls would succeed.
  existing = model.entries.key_at(rng.below(model.entries.size))
  Step {
    action: Action.all[rng.below(Action.all.size)],
    path: if existing != "/" and rng.below(2) == 0 { existing } else { random_path(edit rng) },
    other: random_path(edit rng),
    bytes: List.filled(rng.below(6), u8(1 + rng.below(2))),
    number: rng.below(9),
    mode: OpenMode.all[rng.below(OpenMode.all.size)],
    handle: max(model.handles.size - 1 - rng.below(3), 0),
  }
}

// A fault that never runs out lists its operations, so that most calls can still succeed.
pub fn random_fault(edit rng: random.Rng, path: Str, may_cut_power: Bool) -> Fault {
  reasons = Reason.all.filter(reason => may_cut_power or reason != :power_cut)
  operations = Operation.all.filter(_ => rng.below(6) == 0)
  is_endless = rng.below(10) == 0
  Fault {
    reason: reasons[rng.below(reasons.size)],
    operations: if is_endless or rng.below(2) == 0 { operations } else { [] },
    path: if rng.below(4) == 0 { none } else { path },
    after: rng.below(4),
    times: if is_endless { none } else { rng.below(3) },
  }
}

// A path to permit, and the real path that it leads to.
pub data Permitted { spelled: Text, real: Text }

// Returns up to three paths to permit.
pub fn random_permitted(edit rng: random.Rng, model: Model) -> List<Permitted> {
  var permitted = List<Permitted>()
  for _ in 0..rng.below(4) {
    path = random_path(edit rng)
    real_path = model.destination(path, true) catch _ { continue }
    permitted.push(Permitted { spelled: path, real: real_path })
  }

  permitted
}
