// A program as lines of "name; kind; note", which is also what a spreadsheet's columns paste as.
import csv
import unicode
import ./program { Program, Role }

pub data Unreadable { reason: Text }

// People put quotation marks anywhere, and a space after each semicolon.
const leniency = csv.Leniency { quotes: :allow_stray, trim_around_quotes: true }

data Row { cells: List<Text>, separator: csv.Separator }
data Line { name: Text, kind: Text, note: Text }

pub fn read_program(title: Str, text: Str) -> Program fails Unreadable {
  lines = lines_in(text)
  var made = Program(title)

  // A new program's ids count up from 1, so an escort can name its float by number.
  for at, line in lines {
    if line.name.is_empty() { fail Unreadable { reason: "Group {at + 1} has no name." } }
    made.add(line.name, role_at(lines, at), note: line.note)
  }

  made
}

fn lines_in(text: Str) -> List<Line> fails Unreadable {
  lines = text.lines()
  var found = List<Line>(), start = 0
  while start < lines.size {
    (row, line_count) = first_row(lines[start..])
      else fail Unreadable { reason: "Check the quotation marks on line {start + 1}." }

    if row.line() is some(line) { found.push(line) }
    start += line_count
  }

  found
}

// A row goes on over the next lines while a quotation is open, so this also says how many it takes.
fn first_row(lines: [Str]) -> (Row, Size)? {
  for count in 1..=lines.size {
    text = lines[..count].join("\n")
    separator = separator_in(text)
    repaired = csv.repair(text, separator, leniency)
    rows = csv.rows(repaired, separator) catch problem {
      if problem.kind is :unclosed_quote { continue }
      return none
    }

    row = Row { cells: rows.first() else [], separator }
    if rows.size > 1 or (count > 1 and not row.may_span_lines()) { return none }
    return (row, count)
  }

  none
}

// Each row has its own, since a pasted list may be added to by hand. A tab that's beside a
// semicolon, or at an end of a row that has one, is only padding.
fn separator_in(row: Str) -> csv.Separator {
  if row.has(';') and row.split(';').all(cell => not cell.trim().has('\t')) { ';' } else { '\t' }
}

// A spreadsheet's name or note may have several lines. Any other row that has, or one with a tab or
// a column to spare, may have swallowed the next group.
fn Row.may_span_lines(self) -> Bool {
  @separator == '\t'
    and 2 <= @cells.size <= 3
    and not @cells[1].has('\n')
    and not @cells.any(cell => cell.has('\t'))
}

// This is none if the row is blank.
fn Row.line(self) -> Line? {
  last = try @cells.find_last_where(cell => not cell.is_blank())
  rest = @cells[min(2, last + 1)..last + 1]
  Line {
    name: unicode.trim(@cells[0]),
    kind: unicode.lower(unicode.trim(@cells.get(1) else "")),
    note: unicode.trim(rest.join(if @separator == ';' { ";" } else { " " })),
  }
}

table plain_role(kind: Str) -> Role? {
  "" or "walking group" => :walkers
  "band"                => :band
  "float"               => :float(false)
  "immovable float"     => :float(true)
  else                  => none
}

fn role_at(lines: [Line], at: Int) -> Role fails Unreadable {
  line = lines[at]
  if plain_role(line.kind) is some(role) { return role }
  if line.kind == "escort" { return :escort(nearest_float(lines, at) + 1) }
  number = line.kind.strip_prefix("escort of ")?.to_int()
    else fail Unreadable { reason: "{line.name}: “{line.kind}” isn't a kind of group." }

  if number < 1 or not is_float(lines, number - 1) {
    fail Unreadable { reason: "{line.name}: No. {number} isn't a float." }
  }

  :escort(number)
}

fn is_float(lines: [Line], at: Int) -> Bool {
  lines.get(at) is some(line) and plain_role(line.kind) is some(:float(_))
}

fn nearest_float(lines: [Line], at: Int) -> Int fails Unreadable {
  name = lines[at].name
  for distance in 1..lines.size {
    (ahead, behind) = (at - distance, at + distance)
    if is_float(lines, ahead) and is_float(lines, behind) {
      fail Unreadable {
        reason: "{name}: write “escort of {ahead + 1}” or “escort of {behind + 1}”.",
      }
    }

    if is_float(lines, ahead) { return ahead }
    if is_float(lines, behind) { return behind }
  }

  fail Unreadable { reason: "{name}: there's no float to escort." }
}

// Late entries are left out, since they were never printed.
pub fn write_program(printed: Program) -> Text {
  var writer = csv.Writer.for_programs(';', line_ending: :lf)
  for group in printed.groups {
    if not group.is_late_entry {
      writer.write_row([flatten(group.name), kind_text(printed, group.role), flatten(group.note)])
    }
  }

  writer.take_text()
}

// A tab would be taken for the separator, and a line break for a quotation that's left open.
fn flatten(text: Str) -> Text { text.replace("\t", " ").lines().join(" ") }

fn kind_text(printed: Program, role: Role) -> Text {
  match role {
    :float(true) => "immovable float"
    :escort(float) => if printed.number(float) is some(number) { "escort of {number}" } else { "" }
    else => role.kind().label().lower_ascii()
  }
}
