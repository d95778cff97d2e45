// The code under test. It knows nothing of the fake, and reaches files through a port of its own.
// In production, that port's provider would call std's `io`.

pub type Request =
  | make_folders(Text)
  | write(Text, List<u8>)
  | rename(Text, Text)
  | remove(Text)
  | sync(Text)

pub port Storage {
  carry_out(request: Request) keeps within forever -> done | refused(Text)
}

pub data InstallFailed { why: Text }

// Installs a program and its settings. Even if the power is cut, each is whole: the old one or the
// new.
pub fn install(folder: Str, program: [u8]) {
  ask(:make_folders("{folder}/conf"))
  save("{folder}/conf", "settings", "color = auto")
  save(folder, "tool", program)
}

// The draft is synced before it's renamed, or its name could be saved without its bytes.
fn save(folder: Str, name: Str, bytes: [u8]) {
  draft = "{folder}/{name}.new"
  ask(:write(draft, copy bytes))
  {
    ask(:sync(draft))
    ask(:rename(draft, "{folder}/{name}"))
  } catch failure {
    ask(:remove(draft))
    fail failure
  }

  ask(:sync(folder))
}

fn ask(request: Request) {
  match Storage.carry_out(request) {
    :done => {}
    :refused(why) => fail InstallFailed { why }
    :timed_out | :canceled | :malformed => fail InstallFailed { why: "the disk didn't answer" }
  }
}
