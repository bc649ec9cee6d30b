// A terminal's menu of stories or editors. It has the look and the keys of extra/prompt's, which
// can't be used because it matches what's typed loosely, against the whole row.
import unicode
import extra/term_ui as ui
import extra/tui { Run, Style }
import ./names { Name }

const max_height = 10
const min_input_width = 12

// `shown` has the indexes of the rows that are left, in order, and `cursor` is a position in it.
data Narrowed { shown: List<Size>, cursor: Size = 0 }

fn Narrowed.at_cursor(self) -> Size? { @shown.get(@cursor) }

// Leaves the rows whose slug or name has the typed one as a part. A blank leaves them all.
fn narrow(spellings: [Text], barred: [Name], typed: Str) -> Narrowed {
  // A whole slug or name puts the cursor on its own row.
  claim if not unicode.trim(typed).is_empty()
      and names.parse(typed) is some(name)
      and spellings.has(name.spelling) {
    result.at_cursor() is some(row) and spellings[row] == name.spelling
  }

  // A barred editor's name never stands for someone else.
  claim if not unicode.trim(typed).is_empty()
      and names.parse(typed) is some(name)
      and barred.has(name) {
    result.shown.is_empty() or spellings.has(name.spelling)
  }

  every_row = List.filled_by(spellings.size, row => Size(row))
  if unicode.trim(typed).is_empty() { return Narrowed { shown: every_row } }
  name = names.parse(typed) else return Narrowed { shown: [] }
  shown = every_row.filter(row => spellings[row].contains(name.spelling))
  if shown.find_where(row => spellings[row] == name.spelling) is some(cursor) {
    return Narrowed { shown, cursor }
  }

  Narrowed { shown: if barred.any(editor => editor.is_like(name)) { [] } else { shown } }
}

type Menu {
  question: Text,
  spellings: List<Text>,
  lines: List<Text>,
  barred: List<Name>,
  narrowed: Narrowed,
  typed: Text = "",
  chosen: Size? = none,
}

// Returns the index of the chosen row, or none if the slot gives up. A row's first cell is its
// name.
pub fn select(question: Str, rows: [List<Text>], barred: [Name]) -> Size? {
  spellings = rows.map(row => row[0])
  var menu = Menu {
    question,
    spellings,
    lines: unicode.format_table(rows, []).lines().map(line => "{line}"),
    barred: copy barred,
    narrowed: narrow(spellings, barred, ""),
  }

  options = ui.Options {
    theme: ui.Theme { selection: Style { color: :cyan } },
    leaves_type_ahead: true,
    drops_stray_enter: true,
  }

  _ = ui.run_without_undo(options, (edit provider) => with ui.View = edit provider { menu.view() })
  menu.chosen
}

fn Menu.view(edit self) {
  ui.intercept_keys(event => @take_key(event))
  ui.with_size(height: :fit, (columns, _) => {
    is_beside = unicode.display_width(@question) + min_input_width <= columns
    if not is_beside { ui.styled_text([@label()]) }
    ui.row(() => {
      if is_beside { ui.styled_text([@label()], width: :fit) }
      @show_input()
    })
  })

  Narrowed { shown, cursor } = @narrowed
  height: ui.Length = :at_most(max_height)
  @narrowed.cursor = ui.list("rows", shown.size, cursor, takes_focus: false, height: height, at => {
    show_row(@lines[shown[at]], at == cursor)
  })
}

fn Menu.show_input(edit self) {
  is_entered = ui.text_input("typed", edit @typed, width: :fit)
  if ui.has_changed("typed", @typed) { @narrowed = narrow(@spellings, @barred, @typed) }
  if is_entered and @narrowed.at_cursor() is some(row) { @finish(row) }
  if not @typed.is_empty() or @lines.size > max_height {
    ui.label(" {@narrowed.shown.size}/{@lines.size}", style: Style { dim: true })
  }
}

// Only the row at the cursor wraps.
fn show_row(line: Str, is_at_cursor: Bool) {
  if not is_at_cursor { return ui.label("  {line}") }
  ui.row(() => {
    ui.label("> ")
    ui.text(line, width: :fill)
  })
}

// Returns false for a key that's left to the input or the list.
fn Menu.take_key(edit self, event: tui.Event) -> Bool {
  match event {
    :key(:up, :plain) | :key(:char('p'), :ctrl) => @move_cursor(-1)
    :key(:down, :plain) | :key(:char('n'), :ctrl) => @move_cursor(1)
    :key(:escape, _) | :key(:char('c' | 'd'), :ctrl) => @finish(none)
    else => return false
  }

  true
}

fn Menu.move_cursor(edit self, by: Int) {
  if @narrowed.shown.is_empty() { return }
  @narrowed.cursor = (@narrowed.cursor + by).floor_mod(@narrowed.shown.size)
}

// The menu is erased, so this leaves its question and answer on the screen.
fn Menu.finish(edit self, chosen: Size?) {
  @chosen = chosen
  ui.print_runs([@label(), Run { text: if chosen is some(row) { @lines[row] } else { "" } }])
  ui.quit()
}

fn Menu.label(self) -> Run { Run { text: "{@question} ", style: Style { bold: true } } }
