// Provides the installer's port from a run. It's shared, so that tasks can call it too.
import faketree { Run }
import ./installer { Request, Storage }

pub shared type FakeStorage { pub run: Run }

pub FakeStorage is Storage {
  fn carry_out(edit self, request: Request) -> Storage.carry_out {
    carry_out_on(edit @run, request) catch error { return :refused("{error}") }
    :done
  }
}

fn carry_out_on(edit run: Run, request: Request) {
  match request {
    :make_folders(path) => run.make_folders(path)
    :write(path, bytes) => run.write(path, bytes)
    :rename(from, to) => run.rename(from, to)
    :remove(path) => run.remove(path)
    :sync(path) => run.sync(path)
  }
}
