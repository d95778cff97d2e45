#!/usr/bin/env python3
"""Makes random calls in a real temporary folder and on the fake, and compares their answers."""
import errno
import os
import random
import shutil
import stat
import subprocess
import sys
import tempfile

REASONS = {
    errno.ENOENT: "missing",
    errno.EEXIST: "exists",
    errno.ENOTDIR: "not_folder",
    errno.EISDIR: "is_folder",
    errno.ENOTEMPTY: "not_empty",
    errno.ELOOP: "link_loop",
    errno.EINVAL: "invalid",
    errno.EBUSY: "invalid",
}
MODES = {
    "read": "rb",
    "update": "r+b",
    "open_or_create": "a+b",
    "create": "w+b",
    "create_new": "x+b",
}
KINDS = {stat.S_IFDIR: "folder", stat.S_IFREG: "file", stat.S_IFLNK: "link"}
CALLS = """read read_link real_path list stat stat_no_follow write open make_folder make_folder
    make_folders make_link make_link remove remove_folder remove_tree rename rename""".split()


def random_path(rng):
    names = rng.choices(["a", "b", "c", ".", ".."], [5, 5, 3, 1, 1], k=rng.choice([1, 1, 2, 2, 3]))
    return rng.choice(["", "/"]) + "/".join(names) + rng.choice(["", "", "", "", "", "/"])


def stays_inside(root, path):
    """The temporary folder stands for "/", but unlike that, it has a folder above it."""
    names = path.split("/")
    for count in range(1, len(names) + 1):
        real = os.path.realpath("/".join([root] + names[:count]))
        if os.path.commonpath([root, real]) != root:
            return False
    return True


def make_folders(root, path):
    """Like `mkdir -p`, except that it won't go back up from a folder that's missing (README.md)."""
    names = [name for name in path.removeprefix(root).split("/") if name]
    for count in range(1, len(names) + 1):
        folder = "/".join([root] + names[:count])
        if ".." in names[count:]:
            os.lstat(folder)
        try:
            os.mkdir(folder)
        except FileExistsError as taken:
            try:
                mode = os.stat(folder).st_mode
            except FileNotFoundError:
                raise taken
            if count == len(names) and not stat.S_ISDIR(mode):
                raise


def remove_tree(path):
    """Like `rm -r`, which refuses a path that ends with dots, but it never goes through a link."""
    name = path.rstrip("/")
    if not stat.S_ISDIR(os.lstat(name).st_mode):
        os.unlink(path)
    elif name.endswith("."):
        raise OSError(errno.EINVAL, "the path ends with dots")
    else:
        shutil.rmtree(os.path.realpath(name))


def call_linux(root, name, path, argument=None):
    path = f"{root}/{path}"
    if name == "read":
        with open(path) as file:
            return file.read()
    if name == "read_link":
        return os.readlink(path).removeprefix(root)
    if name == "real_path":
        os.stat(path)
        return os.path.realpath(path).removeprefix(root) or "/"
    if name == "list":
        return ",".join(sorted(os.listdir(path)))
    if name in ("stat", "stat_no_follow"):
        return KINDS[stat.S_IFMT(os.stat(path, follow_symlinks=name == "stat").st_mode)]

    if name == "write":
        with open(path, "w") as file:
            file.write(argument)
    elif name == "open":
        open(path, MODES[argument]).close()
    elif name == "make_folders":
        make_folders(root, path)
    elif name == "remove_tree":
        remove_tree(path)
    elif name == "make_link":
        os.symlink(root + argument if argument.startswith("/") else argument, path)
    elif name == "rename":
        os.rename(path, f"{root}/{argument}")
    else:
        {"make_folder": os.mkdir, "remove": os.unlink, "remove_folder": os.rmdir}[name](path)
    return "done"


def has_two_faults(root, code, name, path, argument=None):
    """Where more than one error applies, POSIX lets a system choose, so no choice is compared."""
    if name in ("write", "open") and code == errno.EISDIR:
        # Linux gives this for a file's name that ends with a slash, whatever else is wrong.
        return not os.path.isdir(f"{root}/{path}") or argument == "create_new"
    if name == "remove_folder":
        return code == errno.ENOTEMPTY and path.rstrip("/").endswith("..")
    if name == "rename" and code == errno.ENOTEMPTY:
        # A file was to replace a folder above it, which is both a folder and not empty.
        source = f"{root}/{path}".rstrip("/")
        return os.path.islink(source) or not os.path.isdir(source)
    return False


def record(root, rng):
    """Yields random calls, each with the answers that agree with Linux's."""
    yield ["reset"], ["done"]
    for number in range(150):
        name, path, other = rng.choice(CALLS), random_path(rng), random_path(rng)
        if not (stays_inside(root, path) and stays_inside(root, other)):
            continue
        arguments = {
            "write": [f"text{number}"],
            "open": [rng.choice(list(MODES))],
            "make_link": [other],
            "rename": [other],
        }
        call = [name, path] + arguments.get(name, [])
        try:
            answers = [call_linux(root, *call)]
        except OSError as error:
            if has_two_faults(root, error.errno, *call):
                answers = list(REASONS.values())
            elif name == "read_link" and error.errno == errno.EINVAL:
                answers = ["not_link"]
            else:
                answers = [REASONS[error.errno]]
        yield call, answers


def main():
    if sys.platform != "linux":
        with open(os.environ["SKIP_FILE"], "w") as file:
            file.write("other systems give other errors")
        return

    with tempfile.TemporaryDirectory() as folder:
        replay = f"{folder}/replay"
        source = "against_linux/replay.stet"
        subprocess.run(["stet", "build", source, "--dev", "-o", replay], check=True)
        expected = []
        for seed in range(350):
            with tempfile.TemporaryDirectory(dir=folder) as root:
                expected += record(os.path.realpath(root), random.Random(seed))
        lines = "".join(" ".join(call) + "\n" for call, _ in expected)
        output = subprocess.run([replay], input=lines, text=True, capture_output=True, check=True)

    answers = output.stdout.splitlines()
    assert len(answers) == len(expected)
    wrong = [(call, linux, fake) for (call, linux), fake in zip(expected, answers) if fake not in linux]
    for call, linux, fake in wrong[:20]:
        print(f"{' '.join(call)}: Linux says {' or '.join(linux)}, and the fake says {fake}")
    print(f"{len(wrong)} of {len(expected)} answers differ")
    sys.exit(1 if wrong else 0)


main()
