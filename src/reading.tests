// Reads a printed sheet as a person would, so that tests can say what it tells them.

// Returns the lines of a section, without its title.
pub fn lines_under(sheet: Str, title: Str) -> List<Text> {
  sections = sheet.split_text("\n\n").filter(section => section.starts_with(title))
  expect sections.size == 1
  lines = sections[0].lines()
  expect lines[0] == if lines.size == 1 { "{title}: none" } else { "{title}" }
  lines[1..].map(line => "{line}")
}

// Returns a table's rows, without its headings, and with " | " between the cells of each.
pub fn rows_under(sheet: Str, title: Str) -> List<Text> {
  lines = lines_under(sheet, title)
  if lines.is_empty() { return [] }
  lines[1..].map(line => cells(line).join(" | "))
}

// Returns the device or the group that each row of a table is about.
pub fn first_cells(sheet: Str, title: Str) -> List<Text> {
  rows_under(sheet, title).map(row => "{row.cut_text(" | ").0}")
}

fn cells(line: Str) -> List<Text> {
  line.split_text("  ").filter(cell => not cell.is_blank()).map(cell => "{cell.trim()}")
}

// Returns the answer that each device has under ONE MORE OVERRIDE.
pub fn answers(sheet: Str) -> Map<Text, Text> {
  var found = Map<Text, Text>(), answer = ""
  for line in lines_under(sheet, "ONE MORE OVERRIDE") {
    devices = line.strip_prefix("    ") else {
      answer = line.trim()
      continue
    }

    for device in names_in(devices) {
      expect not found.has(device)
      found[device] = answer
    }
  }

  found
}

// A comma ends a name, except between quotes. There, two quotes stand for one.
fn names_in(list: Str) -> List<Text> {
  var names = List<Text>(), name = "", is_quoted = false, previous: Char = ' '
  for c in list.chars {
    if c == '"' {
      if previous == '"' and not is_quoted { name.push_char(c) }
      is_quoted = not is_quoted
    } else if c == ',' and not is_quoted {
      names.push(replace(edit name, ""))
    } else {
      name.push_char(c)
    }

    previous = c
  }

  (names + [name]).map(found => "{found.trim()}")
}
