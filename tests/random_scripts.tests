// Which calls a script strikes, as random calls change the tree around it.
import faketree { Error, Fault, Handle, Reason }
import random
import ./helpers/drawing { random_name, random_step }
import ./helpers/steps { Action, Step, take_real_step }
import ./helpers/twins { Twins, ample_quota, random_tree }

test "a script at the root misses no call that one with no path would strike" (seed: Int) {
  var rng = random.new(seed), handles = List<Handle>(), other_handles = List<Handle>()
  (tree, model) = random_tree(edit rng)
  var run = tree.start(permitted: [], quota: ample_quota)
  var other = tree.start(permitted: [], quota: ample_quota)
  for _ in 0..200 {
    step = random_step(edit rng, model)
    if step.action.is_by_handle and handles.is_empty() { continue }
    if run.report().unused_faults.is_empty() {
      run.script(Fault { path: "/", after: 1 })
      other.script(Fault { after: 1 })
    }

    actual = take_real_step(edit run, edit handles, step) catch error { :refused(error) }
    expected = take_real_step(edit other, edit other_handles, step) catch error { :refused(error) }
    expect (step, actual) == (step, expected)
  }
}

test "whatever happens to the tree, a script where a deleted file was strikes it" (seed: Int) {
  var rng = random.new(seed)
  (tree, model) = random_tree(edit rng)
  var twins = Twins.new(tree, model)
  for _ in 0..350 {
    step = random_step(edit rng, twins.model)
    if step.action.is_by_handle or not twins.try_step(step) { continue }

    for handle in 0..twins.handles.size {
      names = (twins.model.deleted_at(handle) else continue).split('/').map(name => "{name}")
      place = "/{names[1..1 + rng.below(names.size)].join("/")}"
      calls = Action.all.filter(action => {
        action is :read_at | :size | :close | :sync_handle
          or (action.is_by_handle and twins.model.handles[handle]?.can_write == true)
      })

      call = Step { ..step, action: calls[rng.below(calls.size)], handle }
      twins.script(Fault { reason: :busy, operations: [call.operation()], path: place })
      expect twins.step(call) is :refused(Error { reason: :busy, .. })
    }
  }
}

// Scripts in the other tests are soon spent. These only strike looks, which are made everywhere.
test "however the tree changes, each waiting script is where the plain model says" (seed: Int) {
  var rng = random.new(seed)
  (tree, model) = random_tree(edit rng)
  var twins = Twins.new(tree, model)
  reasons = Reason.all.filter(reason => reason != :power_cut)
  for count in 0..400 {
    step = random_step(edit rng, twins.model)
    if count % 5 == 0 {
      twins.script(Fault {
        reason: reasons[rng.below(reasons.size)],
        operations: [:stat, :size],
        path: if rng.below(2) == 0 { step.path } else { "{step.path}/{random_name(edit rng)}" },
        after: rng.below(3),
        times: 1 + rng.below(30),
      })
    }

    if step.action.changes != :names or not twins.try_step(step) { continue }
    if rng.below(4) == 0 { continue }
    for path in twins.model.entries.keys() + [step.path, step.other] {
      _ = twins.step(Step { action: :stat_no_follow, path })
    }

    for handle in 0..twins.handles.size { _ = twins.step(Step { action: :size, handle }) }
  }
}
