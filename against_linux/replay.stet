// Reads calls from standard input, one to a line, makes them on a fake tree, and prints how each
// one ended. test/against_linux.py compares that with a real disk.
import faketree { OpenMode, Run, Tree }
import io

fn answer(edit run: Run, call: [Str]) -> Text fails faketree.Error {
  match call {
    ["read", path] => return run.read(path).utf8_lossy()
    ["read_link", path] => return run.read_link(path)
    ["real_path", path] => return run.real_path(path)
    ["list", path] => return run.list(path).join(",")
    ["stat", path] => return run.stat(path)?.kind.name else "missing"
    ["stat_no_follow", path] => return run.stat_no_follow(path)?.kind.name else "missing"
    ["write", path, text] => run.write(path, text)
    ["open", path, mode] =>
      run.close(run.open(path, OpenMode.from_name(mode) else panic("no such mode")))
    ["make_folder", path] => run.make_folder(path)
    ["make_folders", path] => run.make_folders(path)
    ["make_link", path, target] => run.make_link(path, target)
    ["remove", path] => run.remove(path)
    ["remove_folder", path] => run.remove_folder(path)
    ["remove_tree", path] => run.remove_tree(path)
    ["rename", from, to] => run.rename(from, to)
    else => panic("no such call")
  }

  "done"
}

fn empty_run() -> Run { Tree.new().start(permitted: ["/"], quota: 1 << 20) }

fn main() {
  var run = empty_run()
  for line in io.read_stdin().utf8_lossy().lines() {
    if line == "reset" {
      run = empty_run()
      Console.print("done")
    } else {
      Console.print(answer(edit run, line.words().list()) catch e { e.reason.name })
    }
  }
}
