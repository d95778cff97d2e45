// Describes a Tree and the plain model in the same way, so that they can be compared.
import faketree { Change, Run, Tree }
import ../model/files { Model }

// A picture of a tree has a description for each path.
pub type Picture = Map<Text, Text>

pub fn picture_of_tree(tree: Tree) -> Picture {
  var picture = Picture()
  add_picture(tree, "/", edit picture)
  picture
}

fn add_picture(tree: Tree, path: Str, edit picture: Picture) {
  stat = tree.stat_no_follow(path) else panic("it was listed")
  picture[path] = match stat.kind {
    :folder => "{stat.is_read_only} folder"
    :file => "{stat.is_read_only} file {tree.read(path).utf8_lossy()}"
    :link => "{stat.is_read_only} link {tree.read_link(path)}"
  }

  if stat.kind != :folder { return }
  for name in tree.list(path) {
    add_picture(tree, "{path.trim_suffix("/")}/{name}", edit picture)
  }
}

pub fn picture_of_model(model: Model) -> Picture {
  Map.of(model.entries.entry_list(), entry => {
    (
      entry.key,
      match entry.value.shape {
        :folder => "{entry.value.is_read_only} folder"
        :file(file) => "{entry.value.is_read_only} file {model.files[file].utf8_lossy()}"
        :link(target) => "{entry.value.is_read_only} link {target}"
      },
    )
  })
}

pub fn differences(before: Picture, after: Picture) -> List<Change> {
  var changes = List<Change>()
  for path in Set.of(before.keys() + after.keys()).keys().sorted() {
    if before.get(path) == after.get(path) { continue }
    changes.push(
      if not before.has(path) {
        :added(path)
      } else if not after.has(path) {
        :removed(path)
      } else {
        :modified(path)
      }
    )
  }

  changes
}

pub fn expect_same_tree(tree: Tree, model: Model) {
  expect picture_of_tree(tree) == picture_of_model(model)
  expect tree.used_space() == model.used_space()
}

pub fn expect_same_survivors(run: Run, model: Model) {
  outcomes = run.survivors()
  for index, expected in model.survivors() { expect_same_tree(outcomes[index].tree, expected) }
}
