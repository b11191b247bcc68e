// The file of startup steps, which has a line for each thing that the kiosk makes at each start, as
// in `folder /run/lock`.
import ./lines { Mistake }
import ./model
import ./routes

pub type Action = folder | file | link(target: Text) | copy_of(source: Text)

// `origin` is the file's name and the line, as in steps:2, and is only for reports.
pub data Step { origin: Text, path: Text, action: Action }

pub fn parse(file_name: Str, contents: [u8]) -> List<Step> {
  // Linux could make each link that's read.
  claim if succeeds {
    every step in result {
      if step.action is :link(target) { model.size_on_disk(target) <= 4095 }
    }
  }

  lines.parse(contents, (number, words) => step_from("{file_name}:{number}", words))
}

fn step_from(origin: Str, words: [Text]) -> Step {
  action: Action = match words {
    ["folder", _] => :folder
    ["file", _] => :file
    ["link", _, target] => :link(target_from(target))
    ["copy", _, source] => :copy_of(path_from(source))
    ["folder" | "file", ..] => fail Mistake.not_one_path
    ["link", ..] => fail Mistake.not_link_words
    ["copy", ..] => fail Mistake.not_copy_words
    else => fail Mistake.unknown_step
  }

  path = path_from(words[1])
  if action is :file | :link(_) and path.ends_with("/") { fail Mistake.final_slash }

  Step { origin, path, action }
}

fn path_from(word: Str) -> Text { lines.path_from(word, if_wildcard: :step_wildcard) }

fn target_from(word: Str) -> Text {
  if word.is_empty() { fail Mistake.empty_target }
  if word.has(0) { fail Mistake.zero_byte }

  target = lines.respelled(word)
  if routes.byte_count(target) > routes.max_path_bytes { fail Mistake.long_target }

  target
}
