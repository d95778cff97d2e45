// What a run costs depends on what it holds now, and not on what it has finished with.
import faketree { Run, Tree }
import tasks

const quota = 1_000_000

// Makes 300 rounds of calls on one run, with memory for about 30 times its quota.
fn repeat_in_little_memory(round: fn(edit Run, Str) fails faketree.Error) {
  tasks.isolated(limits: tasks.Limits { memory: 30 * quota }, () => {
    var run = Tree.new().start(permitted: ["/"], quota: quota)
    for number in 0..300 { round(edit run, "/{number}") }
  })
}

test "an emptied file gives its memory back" {
  bytes = "x".repeat(quota)
  repeat_in_little_memory((run, path) => {
    run.write(path, bytes)
    run.write(path, "")
  })
}
