// The file history.jsonl, which has a line for each launch that's over. Only its first part counts,
// and store.stet keeps track of how long that is.
import io
import json
import ./folder { JobFolder }
import ./ledger { Entry, LaunchId }

fn path(place: JobFolder) -> Path { "{place.path()}/history.jsonl" }

pub fn size_on_disk(place: JobFolder) -> Size { io.stat(path(place))?.size else 0 }

// Writes entries after the committed part, over whatever is there, and returns where they end.
pub fn append(place: JobFolder, committed_size: Size, entries: [Entry]) -> Size {
  var lines = entries.map(entry => json.encode(entry) + "\n").join("")
  history = io.open_to_write(path(place))
  end = min(committed_size, history.size())

  // An edit may have left the last line unfinished.
  if end > 0 and history.read_exact(end - 1, 1) is not some(['\n']) { lines.insert(0, "\n") }
  history.resize(end)
  history.write_at(end, lines)
  history.sync()
  end + lines.size
}

// Where each launch's first entry ends, whether it's committed or not.
pub fn entry_ends(place: JobFolder) -> Map<LaunchId, Size> {
  history = io.open(path(place))
  var ends = Map<LaunchId, Size>(), reader = history.reader()
  while reader.read_until('\n') is some(line) {
    entry = json.decode<Entry>(line) catch _ { continue }
    id = LaunchId { number: Size.of(entry.number) else continue, arrived: entry.arrived }
    if not ends.has(id) { ends[id] = reader.position() }
  }

  ends
}

pub fn starts_with_entry(file: io.File) -> Bool {
  line = file.reader().read_until('\n') else return false
  _ = json.decode<Entry>(line) catch _ { return false }
  true
}

// The committed part of the history, which no later turn changes.
pub type Archive { file: io.File?, size: Size }

pub fn open(place: JobFolder, committed_size: Size) -> Archive {
  if committed_size == 0 { return Archive { file: none, size: 0 } }
  Archive { file: io.open(path(place)), size: committed_size }
}

// Passes on each entry, and returns the numbers of the lines that are damaged.
pub fn Archive.each_entry(self, visit: fn(Entry)) -> List<Int> {
  some(file) = @file else return []
  var damaged = List<Int>(), line_number = 0
  file.reader(max_bytes: @size).each_line(line => {
    line_number += 1
    entry = json.decode<Entry>(line) catch _ { return damaged.push(line_number) }
    visit(entry)
  })

  damaged
}
