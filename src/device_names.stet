// Recognizes the paths that `io.save` writes in place, which it tells by how they're spelled.

// A path with .. in it doesn't count, and nor does /dev/shm, which holds ordinary files.
pub fn is_in_dev(path: Str) -> Bool {
  names = names_from_root(path)
  names is ["dev", _, ..] and names[1] != "shm" and not names.has("..")
}

pub fn is_descriptor(path: Str) -> Bool { names_from_root(path) is ["dev", "fd", _] }

// A relative path has none.
fn names_from_root(path: Str) -> List<Str> {
  if not path.starts_with("/") { return [] }
  path.split('/').filter(name => name != "" and name != ".")
}

expect is_in_dev(each("/dev/stdin", "//dev/./fd//3", "/dev/fd/4/table", "/dev/shmoo"))
expect not is_in_dev(each("dev/table", "/devices/t", "/a/dev/t", "/dev/./shm/t", "/dev/../t", ""))
expect is_descriptor("/dev//fd/3") and not is_descriptor("/dev/fd/3/table")
