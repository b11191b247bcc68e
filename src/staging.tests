import file_details
import system { FakeDisk }
import ./samples { area }

with Fs, Disk, FileInfo, FileControl = FakeDisk.new()

test "links are copied as text, and never followed" {
  Fs.files["outside/secret"] = []
  Fs.files["stage/etc/hosts"] = []
  io.make_folders("stage/empty")
  file_details.make_symlink("/here/outside", "stage/absolute")
  file_details.make_symlink("../../outside", "stage/etc/relative")
  file_details.make_pipe("stage/pipe", 0o600)
  items = [
    "etc/hosts",
    "empty/",
    "absolute -> /here/outside",
    "etc/relative -> ../../outside",
    "pipe|",
  ]
  expect read_tree("stage") == area(:system, items).tree
}

test "the staged folder may itself be a link" {
  Fs.files["build-7/a"] = []
  file_details.make_symlink("build-7", "latest")
  expect read_tree("latest") == area(:system, ["a"]).tree
}

test "a folder that can't be read fails the survey" {
  Fs.files["stage/private/a"] = []
  file_details.chmod("stage/private", each(0o000, 0o100))
  expect read_tree("stage") fails io.Error { reason: :denied, .. }
}

test "a folder that can't be read is named with its staged folder" {
  Fs.files["stage/data/a"] = []
  file_details.chmod("stage/data", 0o000)
  expect read_tree("stage") fails io.Error { path: "stage/data", reason: :denied, .. }
}

test "whatever can't be read is named by its path on the build computer" {
  Fs.files["stage/a/b/file"] = []

  // Mode 0o400 lets a folder be listed but not entered, so the walk stops at the first thing in it
  // that it opens. For the staged folder, that's the folder itself.
  (folder, first_opened) =
    each(("stage", "stage"), ("stage/a", "stage/a/b"), ("stage/a/b", "stage/a/b/link"))
  link = "{folder}/link"
  file_details.make_symlink("/tmp", system.any_path(link))

  (mode, culprit) = each((0o000, folder), (0o100, folder), (0o400, first_opened), (0o700, link[..]))
  file_details.chmod(system.any_path(folder), u32(mode))
  if mode == 0o700 { FileInfo.read_link_in.answer_next(:failed(:denied)) }

  _ = read_tree(system.any_path(each("stage", "stage/"))) catch e {
    expect e.path.trim_suffix("/") == culprit and e.reason == :denied
    return
  }

  panic("the folder was read")
}

test "an entry whose kind isn't listed is looked up, and fails the survey if it's gone" {
  Fs.files["stage/a/b"] = []
  name = each("a", "gone")
  FileInfo.read_names.answer_next(:ok([unix.Entry { name: copy name.bytes, kind: :unknown }]))
  FileInfo.read_names.answer_next(:ok([]))
  if name == "a" {
    expect read_tree("stage") == area(:system, ["a/b"]).tree
  } else {
    expect read_tree("stage") fails io.Error { path: "stage/gone", reason: :missing, .. }
  }
}
