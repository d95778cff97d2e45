// What a run costs depends on what it holds now, and not on what it has finished with.
import faketree { Error, Run, Tree }
import tasks

const quota = 1_000_000

// Makes many rounds of calls on one run, with memory for about 30 times its quota.
fn repeat_in_little_memory(round: fn(edit Run, Str) fails Error, count: Size = 300) {
  tasks.isolated(limits: tasks.Limits { memory: 30 * quota }, () => {
    var run = Tree.new().start(permitted: ["/"], quota: quota)
    for number in 0..count { round(edit run, "/{number}") }
  })
}

test "an emptied file gives its memory back" {
  bytes = "x".repeat(quota)
  repeat_in_little_memory((run, path) => {
    run.write(path, bytes)
    run.write(path, "")
  })
}

type Freeing =
  | overwrite
  | recreate
  | cut
  | cut_little_by_little
  | cut_once_deleted
  | close_once_deleted
  | remove
  | remove_tree
  | replace
  | copy_over

// Fills the disk with one file, and then frees all or nearly all of its space.
fn fill_and_free(edit run: Run, path: Str, freeing: Freeing) {
  file = run.open(path, :create_new)
  run.resize(file, run.free_space())
  if freeing is :remove | :remove_tree | :replace | :copy_over { run.close(file) }
  if freeing is :cut_once_deleted | :close_once_deleted { run.remove(path) }

  match freeing {
    :overwrite => run.write(path, "x")
    :recreate => _ = run.open(path, :create)
    :cut | :cut_once_deleted => run.resize(file, 1)
    :cut_little_by_little => {
      while run.size(file) > 1 { run.resize(file, run.size(file) * 9 / 10) }
    }
    :close_once_deleted => run.close(file)
    :remove => run.remove(path)
    :remove_tree => run.remove_tree(path)
    :replace => {
      run.write("/draft", "")
      run.rename("/draft", path)
    }
    :copy_over => {
      run.write("/empty", "")
      run.copy_file("/empty", path)
    }
  }
}

test "however space is freed, its memory is too" {
  freeing = each(Freeing.all)
  repeat_in_little_memory((run, path) => fill_and_free(edit run, path, freeing))
}

test "a file that's made and removed with no sync gives its memory back" {
  bytes = "x".repeat(quota)
  repeat_in_little_memory(count: 5000, round: (run, _) => {
    run.write("/file", bytes)
    run.remove("/file")
  })
}

test "a file that's copied over again and again gives its memory back" {
  bytes = "x".repeat(quota / 2)
  is_name_saved = each(false, true)
  repeat_in_little_memory((run, _) => {
    run.write("/source", bytes)
    run.copy_file("/source", "/copy")
    run.sync("/copy")
    if is_name_saved { run.sync("/") }
    run.write("/copy", "")
    expect run.free_space() == quota / 2
  })
}

type Ending = remove | replace | close_once_deleted

test "saved bytes give their memory back once their name can't return" {
  ending = each(Ending.all)
  is_name_saved = each(false, true)
  repeat_in_little_memory((run, path) => {
    file = run.open(path, :create_new)
    run.resize(file, quota)
    run.sync_handle(file)
    if is_name_saved { run.sync("/") }
    run.resize(file, 0)
    if ending == :close_once_deleted { run.remove(path) }
    run.close(file)
    if ending == :remove { run.remove(path) }
    if ending == :replace {
      run.write("/draft", "")
      run.rename("/draft", path)
    }

    expect run.free_space() == quota
  })
}
