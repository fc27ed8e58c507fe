// How a line of a text scan is split into fields, at blanks or at commas.
import ./damage { Flaw }

pub const blank = ascii_set(" \t")
const separators = ascii_set(" \t,")

// The rule for tabs, in a line that's split at blanks: a tab marks an empty field if only spaces
// come between it and the line's start or the tab before. `text` begins at the line's start, unless
// it `follows_field`.
pub inline fn count_empty_fields(text: [u8], follows_field: Bool = false) -> Int {
  // This is the usual gap between two numbers, and even a tab there only ends the first.
  if follows_field and text.size < 2 { return 0 }

  var count = 0, is_empty = not follows_field
  for byte in text {
    count += Int(is_empty and byte == '\t')
    is_empty = byte == '\t' or (is_empty and byte == ' ')
  }

  count
}

// Goes through a line's fields in order. The next one begins at `at`.
pub type Fields {
  line: [u8],
  at: Int,

  // The first separator decides this.
  has_commas: Bool? = none,

  // How many empty fields the blanks so far would mark.
  empty_count: Int,
}

pub inline fn Fields.new(line: [u8]) -> Fields {
  at = line.size - line.trim_start().size
  Fields { line, at, empty_count: count_empty_fields(line[..at]) }
}

// Returns no bytes at the line's end. A line has commas between all of its fields or none of them,
// so that decimal commas, as in "1,5 2,5 10,3", are refused and not misread.
pub inline fn Fields.next(edit self) -> [u8] fails Flaw {
  (start, end) = (@at, @at + @line[@at..].find_in_or_end(separators))
  @at = @line.skip(end, blank)
  @empty_count += count_empty_fields(@line[end..@at], follows_field: true)
  if @at < @line.size {
    is_comma = @line[@at] == ','
    if @has_commas is some(had_commas) and had_commas != is_comma { fail :not_a_point }
    @has_commas = is_comma
    if is_comma { @at = @line.skip(@at + 1, blank) }
  }

  @line[start..end]
}

// Whether a tab has marked an empty field anywhere before the next one.
pub inline fn Fields.has_passed_empty(self) -> Bool { @empty_count > 0 and @has_commas != true }
