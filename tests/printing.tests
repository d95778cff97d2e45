// A path never breaks the line that it's printed in.
import faketree { Error, Fault, Tree }

test "a newline in a name prints as two characters, in each kind of line" {
  var tree = Tree.new()
  tree.add_file("/app/tool", "version 1")
  var run = tree.start(permitted: [], quota: 100)
  path = "/app/a\nb"
  file = run.open(path, :create_new)
  run.script(Fault { reason: :busy, operations: [:read], path })
  run.script(Fault { reason: :power_cut, operations: [:append] })
  expect run.append(file, "x") fails error and error.path == path
  expect run.report().changes == [:added(path)]
  expect "{run.report()}".lines() == [
    `added /app/a\nb`,
    `not permitted: added /app/a\nb`,
    `escaped: open /app/a\nb changed /app/a\nb`,
    `left open: /app/a\nb`,
    `never struck: busy for read at /app/a\nb, after 0`,
    `power cut: append /app/a\nb`,
  ]
}

test "a carriage return in an error's path prints as two characters" {
  var run = Tree.new().start(permitted: ["/app"], quota: 100)
  expect run.remove("/app/c\r") fails error
    and "{error}" == `remove /app/c\r: no such file or folder`
}

test "a file that has moved is reported as that, even if its two paths print alike" {
  var run = Tree.new().start(permitted: ["/"], quota: 100)
  _ = run.open("/a\nb", :create_new)
  run.rename("/a\nb", `/a\nb`)
  expect "{run.report().open_handles[0]}" == `/a\nb, which is at /a\nb`
}
