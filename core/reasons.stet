// Why an operation was refused.
pub table Reason | message: Str {
  missing        | "no such file or folder"
  exists         | "it already exists"
  not_folder     | "not a folder"
  is_folder      | "it's a folder"
  not_empty      | "the folder isn't empty"
  name_too_long  | "the name is too long"
  read_only      | "it's read-only"
  full           | "there isn't enough space"
  link_loop      | "symbolic links form a loop"
  not_link       | "not a symbolic link"
  closed         | "the handle isn't open"
  not_writable   | "the handle was opened only to read"
  invalid        | "the path can't be used for that"
  // Only a scripted fault gives these.
  denied         | "permission denied"
  busy           | "it's busy"
  device_error   | "the device failed"
  power_cut      | "the power was cut"
}
