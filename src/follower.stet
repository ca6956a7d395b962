// Follows every .jsonl file in a folder as it grows, like `tail -F`.
//
// When in doubt, a file is read again from its start. That's always safe, because the correlator
// drops repeats, so files can be renamed, replaced or emptied while the worker runs or is stopped.
import bytes { Bytes }
import io
import streams
import system

// This is a few dozen readings. One wouldn't do, since a new file may repeat it in the same place.
const tail_bytes = 4096

// `tail` is the bytes that end at `offset`. If they're no longer there, this is another file.
data Position { offset: Size = 0, line_number: Size = 0, tail: List<u8> = [] }
Position is Bytes { tail as "last_line" }

pub type Follower { positions: Map<Text, Position> = Map() }
pub Follower is Bytes

pub data Line { file: Str, number: Size, text: [u8] }

pub fn Follower.new() -> Follower { Follower {} }

// Passes on each whole line that's new, except blank ones, and returns true if there were any.
pub fn Follower.read_new(edit self, folder: Path, handle: fn(Line)) -> Bool {
  names = io.list_names(folder).filter(name => name.ends_with(".jsonl"))
  @positions.retain((name, _) => names.has(name))

  var has_news = false
  for name in names {
    // Anything but a folder may hold readings, so it's an error if that can't be read.
    path: Path = "{folder}/{name}"
    if io.stat(path)?.kind is some(:folder) { continue }

    // If it has just been renamed, the next listing has its new name.
    file = io.open(path) catch io.Error { reason: :missing, .. } { continue }
    @positions.get_or_insert(name, Position {}).read_on(file, (number, text) => {
      has_news = true
      handle(Line { file: name, number, text })
    })
  }

  has_news
}

fn Position.read_on(edit self, file: io.File, handle: fn(Size, [u8])) {
  if file.read_exact(@offset - @tail.size, @tail.size) != @tail { self = Position {} }

  start = @offset
  lines_before = @line_number
  var lines = streams.LineReader.new(system.no_limit), at = start
  while file.next_at(edit at) is some(piece) {
    var unread = piece
    while next_line(edit lines, edit unread) {
      @offset = start + lines.at
      @line_number = lines_before + lines.number
      @tail.extend(lines.line_with_ending())
      if @tail.size > 2 * tail_bytes { @tail.remove_range(0, @tail.size - tail_bytes) }
      if not lines.line().trim().is_empty() { handle(@line_number, lines.line()) }
    }
  }
}

// A line that's still being written is left until it has its newline.
fn next_line(edit lines: streams.LineReader, edit unread: List<u8>) -> Bool {
  lines.next_from_buffer(edit unread, false) catch _ { panic("lines have no size limit") }
}
