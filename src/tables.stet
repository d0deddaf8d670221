// The input as a table: its header, if it has one, and its records.
import ./choices { Choice }
import ./keys { SortKey }
import ./ordering { accepts, bare }
import ./records { Record, are_ranked_by, is_numbered, lines_of }

// A file, or standard input.
pub data File { name: Text, text: Text }

// A line of the input. Files are counted from 0, and the lines of each from 1.
pub data Place { file: Size, name: Text, line_number: Size }

// A place shows its file's name only if that's one of several.
pub fn Place.text_among(self, file_count: Size) -> Text {
  if file_count > 1 { "{@name} line {@line_number}" } else { "line {@line_number}" }
}

// `start` is the position of a file's first record, or where that would be if it has none.
pub data Origin { name: Text = "", start: Size = 0, header_lines: Size = 0 }

// What the report has to know about a table, besides its records.
pub data Layout {
  header: Text? = none,
  sort_keys: List<SortKey> = keys.first_column,
  origins: List<Origin> = [Origin {}],  // There's one for each file.
}

pub data Table { layout: Layout, records: List<Record> }

// The first line that has something else where a key wants a number.
pub data BadLine { place: Place, text: Text }

// The first line of a file that doesn't begin with the header, and the line that gave the header.
pub data OtherHeader { place: Place, expected: Place }

// Positions count only the records, from 0 and through all of the files.
pub fn Layout.place_of(self, position: Size) -> Place {
  file = @origins.partition_point(origin => origin.start <= position) - 1
  origin = @origins[file]
  Place { file, name: origin.name, line_number: origin.header_lines + position - origin.start + 1 }
}

fn File.first_line(self) -> Str {
  claim if not @text.is_empty() { lines_of(@text).first() == result.bytes }

  @text.cut('\n').0
}

fn File.begins_otherwise(self, header: Str) -> Bool {
  claim result == not @fits(header)

  not @text.is_empty() and keys.bare_line(@first_line()) != keys.bare_line(header)
}

fn top_of(files: [File], file: Size) -> Place {
  Place { file, name: files[file].name, line_number: 1 }
}

// The header is the first line of the first file that has any, and each later one has to begin
// with it too. An empty input has no header.
fn find_header(files: [File]) -> Str? {
  spec lines = files.flat_map(file => lines_of(file.text))
  claim if succeeds {
    if result is some(header) { lines.first() == header.bytes } else { lines.size == 0 }
  }

  // Only a file that differs is refused, and it's the first.
  claim succeeds == (lines.size == 0 or every file in files { file.fits(lines[0]) })
  claim if fails OtherHeader { place, expected } {
    lines.size > 0
      and files.find_where(file => not file.fits(lines[0])) == place.file
      and files.find_where(file => file.text.size > 0) == expected.file
      and place.is_top_line(files)
      and expected.is_top_line(files)
  }

  index = try files.find_where(file => not file.text.is_empty())
  prove files[..index].flat_map(file => lines_of(file.text)).size == 0
  header = files[index].first_line()
  other = files.find_where(file => file.begins_otherwise(header)) else return header
  fail OtherHeader { place: top_of(files, other), expected: top_of(files, index) }
}

// Returns how many lines the header takes in this file, and the lines that are left.
fn File.split_header(self, has_header: Bool) -> (Size, Str) {
  claim result.0 == @header_lines(has_header) and lines_of(result.1) == @rows(has_header)

  if not has_header or @text.is_empty() { return (0, @text) }
  (1, @text.cut('\n').1 else "")
}

// Reads the files as one table. With no keys chosen, it's sorted by its first column.
pub fn parse(files: [File], expects_header: Bool, chosen: [Choice]) -> Table {
  // The header is the first line. The records are all of the other lines, apart from the copy of
  // the header that begins each later file.
  spec lines = files.flat_map(file => lines_of(file.text))
  claim if succeeds {
    if result.layout.header is some(line) {
      expects_header and lines.first() == line.bytes
    } else {
      not expects_header or lines.size == 0
    }
  }

  // No record is sorted under a header that its own file doesn't begin with.
  claim if succeeds and result.layout.header is some(line) {
    every file in files { file.fits(line) }
  }

  // A file that differs is refused as that, whatever is wrong with the keys or the numbers.
  claim (fails OtherHeader)
    == (expects_header and lines.size > 0 and any file in files { not file.fits(lines[0]) })

  claim if succeeds {
    result.records.map(record => record.spelling())
      == rows_of(files, result.layout.header is not none)
  }

  claim if succeeds {
    is_numbered(result.records) and are_ranked_by(result.records, result.layout.sort_keys)
  }

  header = if expects_header { find_header(files) } else { none }
  sort_keys = if chosen.is_empty() {
    keys.first_column
  } else {
    chosen.map(choice => choice.sort_key(header))
  }

  read_rows(files, header, sort_keys)
}

fn read_rows(files: [File], header: Str?, sort_keys: [SortKey]) -> Table {
  spec has_header = header is not none
  spec rows = rows_of(files, has_header)
  claim if succeeds {
    result.layout.header == header
      and result.layout.sort_keys == sort_keys
      and result.records.map(record => record.spelling()) == rows
      and is_numbered(result.records)
      and are_ranked_by(result.records, sort_keys)
  }

  // Each record's place leads to its very line, and not just to one that reads the same.
  claim if succeeds {
    every position, record in result.records {
      result.layout.place_of(position).is_of(position, files, has_header)
        and result.layout.place_of(position).leads_to(record.spelling(), files)
    }
  }

  // Ties are settled by position, which is by file and then by line.
  claim if succeeds {
    every later in 0..result.records.size {
      every earlier in 0..later {
        result.layout.place_of(earlier).is_before(result.layout.place_of(later))
      }
    }
  }

  // Only a bad number is refused, and the place that's given is the first one's.
  claim succeeds == every row in rows { accepts(sort_keys, row) }
  claim if fails BadLine { place, .. } {
    rows.find_where(row => not accepts(sort_keys, row)) is some(position)
      and place.is_of(position, files, has_header)
      and place.leads_to(rows[position], files)
  }

  var layout = Layout { header, sort_keys, origins: [] }, parsed = List<Record>()
  for index, file in files {
    invariant layout.header == header and layout.sort_keys == sort_keys
    invariant layout.describes(files[..index], has_header)
    invariant parsed.map(record => record.spelling()) == rows_of(files[..index], has_header)
    invariant is_numbered(parsed) and are_ranked_by(parsed, sort_keys)

    (header_lines, body) = file.split_header(header is not none)
    layout.origins.push(Origin { name: file.name, start: parsed.size, header_lines })
    proof rows_around(files, has_header, index)
    prove layout.describes(files[..index + 1], has_header)
    parsed = records.parse(body, layout.sort_keys, parsed) catch bad {
      place = layout.place_of(bad.position)
      proof place_is_found(layout, bad.position, files[..index + 1], has_header)
      prove place.is_of(bad.position, files, has_header)
      proof place_leads_to_its_row(place, bad.position, files, has_header)
      fail BadLine { place, text: bad.text }
    }
  }

  prove every position in 0..rows.size {
    if layout.place_of(position) returns place {
      place.is_of(position, files, has_header) and place.leads_to(rows[position], files)
    }
  } by {
    place_is_found(layout, position, files, has_header)
  }

  proof places_are_in_order(files, has_header)
  Table { layout, records: parsed }
}

// The rest of this file is only proof: first the terms that the claims use, and then the lemmas.

// True if the file's first line has the header's names, or if it has no bytes at all.
spec fn File.fits(self, header: [u8]) -> Bool {
  first = lines_of(@text).first() else return true
  bare(first) == bare(header)
}

spec fn File.header_lines(self, has_header: Bool) -> Int {
  if not has_header or lines_of(@text).size == 0 { 0 } else { 1 }
}

spec fn File.rows(self, has_header: Bool) -> [List<u8>] {
  lines_of(@text)[@header_lines(has_header)..]
}

// The lines that are records, in the order of their files.
spec fn rows_of(files: [File], has_header: Bool) -> [List<u8>] {
  files.flat_map(file => file.rows(has_header))
}

// True if this is where the record at `position` came from: all of the earlier files' records
// come before it, and so do those on the lines above it.
spec fn Place.is_of(self, position: Int, files: [File], has_header: Bool) -> Bool {
  file = files.get(@file) else return false
  @name == file.name
    and file.header_lines(has_header) < @line_number <= lines_of(file.text).size
    and position
      == rows_of(files[..@file], has_header).size + @line_number - file.header_lines(has_header) - 1
}

// True if someone who opens the file of that name finds `line` there.
spec fn Place.leads_to(self, line: [u8], files: [File]) -> Bool {
  file = files.get(@file) else return false
  @name == file.name and lines_of(file.text).get(@line_number - 1) == line
}

spec fn Place.is_top_line(self, files: [File]) -> Bool {
  file = files.get(@file) else return false
  @name == file.name and @line_number == 1
}

spec fn Place.is_before(self, other: Place) -> Bool {
  @file < other.file or (@file == other.file and @line_number < other.line_number)
}

spec fn Layout.describes(self, files: [File], has_header: Bool) -> Bool {
  @origins.size == files.size and every index, origin in @origins {
    origin.name == files[index].name
      and origin.start == rows_of(files[..index], has_header).size
      and origin.header_lines == files[index].header_lines(has_header)
  }
}

proof fn rows_around(files: [File], has_header: Bool, index: Int) {
  require 0 <= index < files.size
  claim rows_of(files[..index + 1], has_header)
    == rows_of(files[..index], has_header) + files[index].rows(has_header)
  claim rows_of(files, has_header)
    == rows_of(files[..index + 1], has_header) + rows_of(files[index + 1..], has_header)
}

proof fn place_is_found(layout: Layout, position: Size, files: [File], has_header: Bool) {
  require layout.describes(files, has_header), position < rows_of(files, has_header).size
  claim if layout.place_of(position) returns place {
    place.is_of(position, files, has_header)
      and place.leads_to(rows_of(files, has_header)[position], files)
  }

  if layout.place_of(position) returns place {
    rows_around(files, has_header, place.file)
    place_leads_to_its_row(place, position, files, has_header)
  }
}

proof fn place_leads_to_its_row(place: Place, position: Int, files: [File], has_header: Bool) {
  require place.is_of(position, files, has_header)
  claim 0 <= position < rows_of(files, has_header).size
  claim place.leads_to(rows_of(files, has_header)[position], files)
}

proof fn places_are_in_order(files: [File], has_header: Bool) {
  claim every later in 0..files.size {
    every earlier in 0..later {
      rows_of(files[..earlier], has_header).size + files[earlier].rows(has_header).size
        <= rows_of(files[..later], has_header).size
    }
  }
}
