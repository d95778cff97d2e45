// A call as data, so that the same one can be made on a Run and on the plain model.
import faketree { Error, Handle, OpenMode, Operation, Reason, Run, Stat }
import ../model/files { Model }

// What an action can change. Only some change names, and others change a file's bytes, the open
// handles or what's saved.
pub type Changes = nothing | names | other_things

pub table Action | is_by_handle: Bool | changes: Changes {
  read           | false              | :nothing
  read_link      | false              | :nothing
  real_path      | false              | :nothing
  list           | false              | :nothing
  stat           | false              | :nothing
  stat_no_follow | false              | :nothing
  write          | false              | :names
  copy_file      | false              | :names
  make_folder    | false              | :names
  make_folders   | false              | :names
  make_link      | false              | :names
  remove         | false              | :names
  remove_folder  | false              | :names
  remove_tree    | false              | :names
  rename         | false              | :names
  open           | false              | :names
  read_at        | true               | :nothing
  size           | true               | :nothing
  write_at       | true               | :other_things
  append         | true               | :other_things
  resize         | true               | :other_things
  close          | true               | :other_things
  sync           | false              | :other_things
  sync_handle    | true               | :other_things
  script         | false              | :nothing
}

// Each action uses the fields that it needs. `handle` counts the handles ever opened.
pub data Step {
  action: Action,
  path: Text = "",
  other: Text = "",
  bytes: List<u8> = [],
  number: Size = 0,
  mode: OpenMode = :read,
  handle: Int = 0,
}

pub fn Step.operation(self) -> Operation {
  if @action == :stat_no_follow { return :stat }
  if @action == :sync_handle { return :sync }
  Operation.from_name(@action.name) else panic("each other call is named for its method")
}

// Returns the path that a step's error or escape should have.
pub fn Step.given_path(self, model: Model, is_power_cut: Bool) -> Text {
  if @action.is_by_handle {
    return model.handles[@handle]?.path else "handle {@handle + 1}"
  }

  if @action == :copy_file and (is_power_cut or model.can_read(@path)) { return @other }
  if @action == :make_link { @other } else { @path }
}

// How a call ended.
pub type Answer =
  | done
  | bytes(List<u8>)
  | path(Text)
  | names(List<Text>)
  | stat(Stat?)
  | size(Size)
  | refused(Error)

pub fn take_real_step(edit run: Run, edit handles: List<Handle>, step: Step) -> Answer fails Error {
  match step.action {
    :read => return :bytes(run.read(step.path))
    :read_link => return :path(run.read_link(step.path))
    :real_path => return :path(run.real_path(step.path))
    :list => return :names(run.list(step.path))
    :stat => return :stat(run.stat(step.path))
    :stat_no_follow => return :stat(run.stat_no_follow(step.path))
    :write => run.write(step.path, step.bytes)
    :copy_file => run.copy_file(step.path, step.other)
    :make_folder => run.make_folder(step.path)
    :make_folders => run.make_folders(step.path)
    :make_link => run.make_link(step.other, step.path)
    :remove => run.remove(step.path)
    :remove_folder => run.remove_folder(step.path)
    :remove_tree => run.remove_tree(step.path)
    :rename => run.rename(step.path, step.other)
    :open => handles.push(run.open(step.path, step.mode))
    :read_at => return :bytes(run.read_at(handles[step.handle], step.number, step.bytes.size))
    :size => return :size(run.size(handles[step.handle]))
    :write_at => run.write_at(handles[step.handle], step.number, step.bytes)
    :append => run.append(handles[step.handle], step.bytes)
    :resize => run.resize(handles[step.handle], step.number)
    :close => run.close(handles[step.handle])
    :sync => run.sync(step.path)
    :sync_handle => run.sync_handle(handles[step.handle])
    :script => {}
  }

  :done
}

pub fn take_model_step(edit model: Model, step: Step, quota: Int) -> Answer fails Reason {
  match step.action {
    :read => return :bytes(model.read(step.path))
    :read_link => return :path(model.read_link(step.path))
    :real_path => return :path(model.real_path(step.path))
    :list => return :names(model.list(step.path))
    :stat => return :stat(model.stat(step.path, true))
    :stat_no_follow => return :stat(model.stat(step.path, false))
    :write => model.write(step.path, step.bytes)
    :copy_file => model.copy_file(step.path, step.other)
    :make_folder => model.make(step.path, :folder)
    :make_folders => model.make_folders(step.path)
    :make_link => model.make(step.other, :link(step.path))
    :remove => model.remove(step.path, false)
    :remove_folder => model.remove(step.path, true)
    :remove_tree => model.remove_tree(step.path)
    :rename => model.rename(step.path, step.other)
    :open => match step.mode {
      :read => model.open_to_read(step.path)
      :update => model.open_to_write(step.path, false)
      :open_or_create => model.open_to_write(step.path, true)
      :create_new => model.open_to_write(step.path, true, true)
      :create => {
        model.write(step.path, "")
        model.open_to_write(step.path, false)
      }
    }
    :read_at => {
      bytes = model.files[model.file_of(step.handle, false)]
      end = min(step.number + step.bytes.size, bytes.size)
      return :bytes(copy bytes[min(step.number, end)..end])
    }
    :size => return :size(model.files[model.file_of(step.handle, false)].size)
    :write_at => model.write_at(step.handle, step.number, step.bytes)
    :append =>
      model.write_at(step.handle, model.files[model.file_of(step.handle, true)].size, step.bytes)
    :resize => model.resize(step.handle, step.number)
    :close => {
      _ = model.file_of(step.handle, false)
      model.handles[step.handle] = none
    }
    :sync => model.sync(step.path)
    :sync_handle => model.save_bytes(model.file_of(step.handle, false))
    :script => {}
  }

  if model.used_space() > quota { fail :full }
  :done
}
