// Checks a text scan's first line of names, such as "Easting (m), Northing (m), Height (m)".
import ./fields { blank, count_empty_fields }

const letter = ascii_set_where(c => c is 'a'..='z' | 'A'..='Z')

// The columns that are read, in their order.
type Column = x | y | height

// If the line has any of a column's names, that column has to hold one. So "x,y,height,z" is in
// order.
pub fn are_in_order(line: [u8]) -> Bool {
  named = labels(line).map(label => column_named(name_in(label)))
  Column.all.all(column => not named.has(column) or (named.get(Int(column)) else none) == column)
}

// Returns one for each column, up to the last that has a name. Without commas, a word such as "(m)"
// is the unit of the one before.
fn labels(line: [u8]) -> List<[u8]> {
  if line.has(',') { return line.split(',').list() }
  var found = List<[u8]>(), words = 0, at = line.size - line.trim_start().size
  while at < line.size {
    end = at + line[at..].find_in_or_end(blank)
    if line[at] is not '(' | '[' {
      found.grow_to(words + count_empty_fields(line[..at]), "")
      found.push(line[at..end])
      words += 1
    }

    at = line.skip(end, blank)
  }

  found
}

// It's the first run of letters, in lower case.
fn name_in(label: [u8]) -> List<u8> {
  start = label.find_in_or_end(letter)
  label[start..label.skip(start, letter)].lower_ascii()
}

table column_named(name: [u8]) -> Column? {
  "x" or "easting"               => :x
  "y" or "northing"              => :y
  "z" or "height" or "elevation" => :height
  else                           => none
}
