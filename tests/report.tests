import faketree { OpenHandle, Run, Tree }

fn start() -> Run {
  var tree = Tree.new()
  tree.add_file("/app/config", "v1")
  tree.add_file("/app/lib/code", "code")
  tree.add_link("/current", "app")
  tree.start(permitted: ["/"], quota: 100)
}

test "changes are listed by their real paths, in order" {
  var run = start()
  run.write("/current/config", "v2")
  run.remove_tree("/current/lib")
  run.make_folders("/app/a/b")
  expect run.report().changes == [
    :added("/app/a"),
    :added("/app/a/b"),
    :modified("/app/config"),
    :removed("/app/lib"),
    :removed("/app/lib/code"),
  ]
}

test "what was undone isn't a change" {
  var run = start()
  run.write("/temp", "v1")
  run.write("/app/config", "v2")
  run.rename("/temp", "/app/config")
  run.rename("/app", "/aside")
  run.rename("/aside", "/app")
  expect run.report().changes.is_empty()
}

test "a new target, or a new kind of entry, is a modification" {
  var run = start()
  run.make_link("/next", "/app")
  run.rename("/next", "/current")
  run.remove_tree("/app/lib")
  run.write("/app/lib", "")
  expect run.report().changes
    == [:modified("/app/lib"), :removed("/app/lib/code"), :modified("/current")]
}

test "a writable copy in place of a read-only file is a modification" {
  var tree = Tree.new()
  tree.add_file("/a/key", "secret")
  tree.make_read_only("/a/key")
  var run = tree.start(permitted: ["/"], quota: 100)
  run.rename("/a", "/b")
  run.make_folder("/a")
  run.write("/a/key", "secret")
  expect run.report().changes == [:modified("/a/key"), :added("/b"), :added("/b/key")]
}

test "handles that were left open are listed, with where their files went" {
  var run = start()
  closed = run.open("/app/config")
  _ = run.open("/current/config", :update)
  _ = run.open("/app/lib/code")
  run.close(closed)
  run.remove("/app/lib/code")
  expect run.report().open_handles == [
    OpenHandle { path: "/current/config", real_path: "/app/config", can_write: true },
    OpenHandle { path: "/app/lib/code", real_path: none, can_write: false },
  ]

  expect "{run.report()}" == """
    removed /app/lib/code
    left open: /current/config, which is at /app/config
    left open: /app/lib/code, which is deleted
    """
}

test "a run isn't clean while a handle is open" {
  var run = start()
  config = run.open("/app/config")
  expect not run.report().is_clean()
  run.close(config)
  expect run.report().is_clean()
}
