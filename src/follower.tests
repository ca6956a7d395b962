import file_details
import system { FakeDisk }

with Fs, Disk, FileInfo, FileControl = FakeDisk.new()

fn put(name: Str, text: Str) {
  io.make_folders("in")
  io.save("in/{name}", text)
}

fn Follower.news(edit self) -> Text {
  var seen = List<Text>()
  has_news =
    @read_new("in", line => seen.push("{line.file}:{line.number}:{line.text.utf8_lossy()}"))
  expect has_news == not seen.is_empty()
  seen.join(" ")
}

test "each stream's lines are passed on once, and other files are ignored" {
  var follower = Follower()
  put("a.jsonl", "one\r\n\ntwo\n\n")
  put("b.jsonl", "three\n")
  put("b.jsonl.gz", "packed\n")
  expect follower.news() == "a.jsonl:1:one a.jsonl:3:two b.jsonl:1:three"
  expect follower.news() == ""

  put("a.jsonl", "one\r\n\ntwo\n\nfour\n")
  expect follower.news() == "a.jsonl:5:four"
}

test "half a line waits for the rest" {
  var follower = Follower()
  put("a.jsonl", "one\ntw")
  expect follower.news() == "a.jsonl:1:one"
  put("a.jsonl", "one\ntwo\n")
  expect follower.news() == "a.jsonl:2:two"
}

test "a file that's replaced is read from its start, whatever its size" {
  var follower = Follower()
  put("a.jsonl", "one\n")
  expect follower.news() == "a.jsonl:1:one"

  first = each("1", "six", "eleven")
  put("a.jsonl", "{first}\n")
  expect follower.news() == "a.jsonl:1:{first}"
}

test "a new file is read from its start, even if it repeats the last line in the same place" {
  var follower = Follower()
  put("a.jsonl", "one\ntwo\n")
  _ = follower.news()
  put("a.jsonl", "six\ntwo\n")
  expect follower.news() == "a.jsonl:1:six a.jsonl:2:two"
}

test "lines that were added just before a rotation are found under the new name" {
  var follower = Follower()
  put("a.jsonl", "one\n")
  _ = follower.news()
  put("a.jsonl", "one\ntwo\n")
  io.rename("in/a.jsonl", "in/old.jsonl")
  expect follower.news() == "old.jsonl:1:one old.jsonl:2:two"
  expect follower.positions.keys() == ["old.jsonl"]
}

test "lines that cross the pieces of a long file are whole" {
  var follower = Follower()
  line = "x".repeat(5000)
  put("a.jsonl", "{line}\n".repeat(10))
  expect follower.news() == List.filled_by(10, i => "a.jsonl:{i + 1}:{line}").join(" ")
  expect follower.news() == ""
}

test "only the end of a long file is kept, and that's enough to know another one by" {
  var follower = Follower()
  repeats = "x\n".repeat(2000)
  put("a.jsonl", "{repeats.repeat(5)}one\n{repeats}")
  _ = follower.news()
  expect follower.news() == "" and bytes.encode(follower).size < 9000

  put("a.jsonl", "{repeats.repeat(5)}six\n{repeats}")
  expect follower.news().contains(":six")
}

test "a byte-order mark doesn't make a file look new each time" {
  var follower = Follower()
  put("a.jsonl", "\u{feff}one\n")
  _ = follower.news()
  put("a.jsonl", "\u{feff}one\n\u{feff}two\n")
  _ = follower.news()
  _ = follower.news()
  expect follower.news() == ""
}

test "a missing folder is an error, and not a quiet road" {
  var follower = Follower()
  expect follower.news() fails io.Error { reason: :missing, .. }
}

test "a folder is ignored, even one that can't be read" {
  var follower = Follower()
  put("b.jsonl", "one\n")
  io.make_folders("in/a.jsonl")
  file_details.set_metadata(io.Folder.open_to_edit("in"), "a.jsonl", mode: each(0o755, 0))
  expect follower.news() == "b.jsonl:1:one"
}

test "a file that can't be read is an error, and so is a link that leads out of the folder" {
  var follower = Follower()
  put("a.jsonl", "one\n")
  if each(true, false) {
    file_details.set_metadata(io.Folder.open_to_edit("in"), "a.jsonl", mode: 0)
  } else {
    io.make_folders("elsewhere")
    io.save("elsewhere/b.jsonl", "two\n")
    file_details.make_symlink(
      if each(true, false) { "../elsewhere" } else { "../elsewhere/b.jsonl" },
      "in/b.jsonl",
    )
  }

  expect follower.news() fails io.Error { reason: :denied, .. }
}

type Word = Int where 0 <= it < 4

// Lines of one length, of which there are few, so that a new file often looks like the old one.
fn lines_of(words: [Word]) -> Text {
  words.map(word => ["\n", "b\n", "c\n", "d\n"][word]).join("")
}

data Change { starts_again: Bool, words: [Word; 3], restarts: Bool }

test "however a file is added to or replaced, no line in it is missed" (changes: List<Change>) {
  var follower = Follower(), text = "", passed_on = Map<Size, Text>()
  for change in changes {
    had = text.lines().size
    if change.starts_again { text.clear() }
    text.add(lines_of(change.words))
    put("a.jsonl", text)
    if change.restarts {
      follower = bytes.try_decode<Follower>(bytes.encode(follower)) else panic("it reads back")
    }

    _ = follower.read_new("in", line => {
      expect change.starts_again or line.number > had
      passed_on[line.number] = line.text.utf8_lossy()
    })

    for index, line in text.lines() { expect line.is_empty() or passed_on.get(index + 1) == line }
  }
}
