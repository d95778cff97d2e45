// The code under test. It knows nothing of the fake, and reaches files through a port of its own.
// In production, that port's provider would call std's `io`.

pub type Request = make_folders(Text) | write(Text, List<u8>) | rename(Text, Text) | remove(Text)

pub port Storage {
  carry_out(request: Request) keeps within forever -> done | refused(Text)
}

pub data InstallFailed { why: Text }

// Installs a program and its settings. The old program keeps working unless the new one is whole.
pub fn install(folder: Str, program: [u8]) {
  ask(:make_folders("{folder}/conf"))
  ask(:write("{folder}/conf/settings", copy "color = auto".bytes))

  draft = "{folder}/tool.new"
  ask(:write(draft, copy program))
  ask(:rename(draft, "{folder}/tool")) catch failure {
    ask(:remove(draft))
    fail failure
  }
}

fn ask(request: Request) {
  match Storage.carry_out(request) {
    :done => {}
    :refused(why) => fail InstallFailed { why }
    :timed_out | :canceled | :malformed => fail InstallFailed { why: "the disk didn't answer" }
  }
}
