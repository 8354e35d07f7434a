// Reads the two kinds of file that list ranges, which are maps and essential files.
import cli
import io
import ./essential { PageRange }
import ./lines
import ./memory_map { Entry, MemoryMap }
import ./messages { BadInput, not_a_map_entry, not_a_range }
import ./parsing { content_of }
import ./tester_log

pub fn read_map(file: cli.File) -> MemoryMap {
  claim if succeeds {
    last io.Reader.read_all returned bytes
      and are_map_lines(tester_log.lines_in(bytes, true), result.entries)
  }

  map = MemoryMap(read_items(file, parsing.map_entry, not_a_map_entry))
  if map.usable.list.is_empty() {
    fail BadInput { message: "--memory-map {file} has no usable page" }
  }

  map
}

// Each line is blank or gives one of the entries, and each entry is from a line.
spec fn are_map_lines(all: [List<u8>], entries: [Entry]) -> Bool {
  (every line in all {
    content_of(line) is some(text)
      and (text.is_empty() or (parsing.map_entry(text) is some(entry) and entries.has(entry)))
  })
    and every entry in entries {
      any line in all {
        content_of(line) is some(text) and parsing.map_entry(text) == entry
      }
    }
}

pub fn read_essential_file(file: cli.File) -> List<PageRange> {
  claim if succeeds {
    last io.Reader.read_all returned bytes and every line in tester_log.lines_in(bytes, true) {
      content_of(line) is some(text) and (text.is_empty() or lists_range(result, text))
    }
  }

  read_items(file, parsing.essential_pages, not_a_range)
}

pub spec fn lists_range(ranges: [PageRange], text: [u8]) -> Bool {
  parsing.essential_pages_in(text) is some(range) and ranges.has(range)
}

// Reads an item from each line that isn't blank or a comment. `complaint` is given the place of the
// first line that can't be read.
fn read_items<T: Plain + Equal>(
  file: cli.File,
  parse: fn([u8]) -> T?,
  complaint: fn(Str) -> BadInput,
) -> List<T> {
  claim if succeeds {
    last io.Reader.read_all returned bytes and every line in tester_log.lines_in(bytes, true) {
      content_of(line) is some(text)
        and (text.is_empty() or (parse(text) is some(item) and result.has(item)))
    }
  }

  claim if succeeds {
    last io.Reader.read_all returned bytes and every item in result {
      any line in tester_log.lines_in(bytes, true) {
        content_of(line) is some(text) and parse(text) == item
      }
    }
  }

  bytes = io.reader(file.path()).read_all()
  var items = List<T>()
  for at, line in split_lines(bytes) {
    text = parsing.content(line) else fail complaint(place_of(at, file))
    if not text.is_empty() {
      items.push(parse(text) else fail complaint(place_of(at, file)))
    }
  }

  items
}

fn place_of(line_index: Size, file: cli.File) -> Text { "line {line_index + 1} of {file}" }

// This skips any byte-order mark at the start.
fn split_lines(bytes: [u8]) -> List<[u8]> {
  spec all = tester_log.lines_in(bytes, true)
  claim result.size == all.size and every at, line in all { result[at] == line }

  var found = List<[u8]>(), rest = bytes.strip_prefix(tester_log.byte_order_mark) else bytes
  while not rest.is_empty() {
    invariant found.size <= all.size and all[found.size..] == lines.lines_of(rest)
    invariant every at, line in found { line == all[at] }

    end = rest.find_or_end('\n')
    found.push(rest[..end])
    rest = rest[min(end + 1, rest.size)..]
  }

  found
}
