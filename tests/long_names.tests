// A name may have at most 255 bytes, as on Linux.
import faketree { Error, OpenMode, Run, Tree }
import ./helpers/fixtures { refusal, start_in_app, tree_with_tool }

const long: Text = "é".repeat(128)
const fits: Text = "{"é".repeat(127)}a"

fn tree_with_far_link() -> Tree {
  var tree = tree_with_tool()
  tree.add_link("/app/far", long)
  tree
}

fn start() -> Run { start_in_app(tree_with_far_link()) }

fn start_read_only_and_full() -> Run {
  var tree = tree_with_far_link()
  tree.make_read_only("/app")
  start_in_app(tree, quota: 9)
}

test "no call makes a name that's too long, and that comes before :read_only and :full" {
  var run = if each(false, true) { start_read_only_and_full() } else { start() }
  path = "/app/{long}"
  mode = each(OpenMode.open_or_create, :create, :create_new)
  expect run.write(path, "x") fails error and error == refusal(:write, path, :name_too_long)
  expect run.make_folder(path) fails error and error == refusal(:make_folder, path, :name_too_long)
  expect run.make_link(path, "tool") fails error
    and error == refusal(:make_link, path, :name_too_long)
  expect run.open(path, mode) fails error and error == refusal(:open, path, :name_too_long)
  expect run.copy_file("/app/tool", path) fails error
    and error == refusal(:copy_file, path, :name_too_long)
  expect run.rename("/app/tool", path) fails error
    and error == refusal(:rename, "/app/tool", :name_too_long)

  deep = "/app/new/{long}/x"
  expect run.make_folders(deep) fails error
    and error == refusal(:make_folders, deep, :name_too_long)
  expect run.write("/app/far", "x") fails error
    and error == refusal(:write, "/app/far", :name_too_long)
  expect "{run.report()}" == ""
}

test "the error says that the name is too long" {
  var run = start()
  expect run.write("/app/far", "x") fails error
    and "{error}" == "write /app/far: the name is too long"
}

test "a name may have 255 bytes, and a path or a link's target any number" {
  var run = start()
  run.write("/app/{fits}", "x")
  run.make_folders("/app/d/{fits}/{fits}")
  run.make_link("/app/deep", "d/{fits}/{fits}")
  run.rename("/app/tool", "/app/deep/{fits}")
  expect run.real_path("/app/deep/{fits}") == "/app/d/{fits}/{fits}/{fits}"
}

test "a tree can't be built with a name that's too long" {
  var tree = Tree.new()
  path = each("/a/{long}", "/a/{long}/b", "/{long}/a")
  expect tree.add_file(path, "x") fails error and error == refusal(:write, path, :name_too_long)
  expect tree.add_folder(path) fails error and error == refusal(:make_folders, path, :name_too_long)
  expect tree.add_link(path, "x") fails error and error == refusal(:make_link, path, :name_too_long)
  expect tree.list("/").is_empty()
}

test "a path's other reasons come before a name that's too long" {
  var run = start_read_only_and_full()
  expect run.write("/app/no/{long}", "x") fails Error { reason: :missing, .. }
  expect run.write("/app/tool/{long}", "x") fails Error { reason: :not_folder, .. }
  expect run.make_folders("/app/far") fails Error { reason: :exists, .. }
  expect run.rename("/app/no", "/app/{long}") fails Error { reason: :missing, .. }
  expect run.rename("/app", "/app/{long}") fails Error { reason: :invalid, .. }
}

test "looking for a name that's too long finds nothing" {
  var run = start_read_only_and_full()
  path = "/app/{long}"
  expect run.stat(path) is none
  expect run.read(path) fails Error { reason: :missing, .. }
  expect run.remove(path) fails Error { reason: :missing, .. }
  expect run.open(path, :update) fails Error { reason: :missing, .. }
}
