// The text that's being edited, and the file that it's saved in.
import file_changes { Snapshot }
import io
import extra/tui { Editor, Event }
import ./encoding { Encoding }

pub type Document {
  editor: Editor,
  pub readonly encoding: Encoding,
  // What the file held when it was last read or saved, or none if it didn't exist.
  on_disk: Text?,
}

pub fn Document.new(take on_disk: Text?) -> Document {
  contents = on_disk else ""
  encoding = Encoding.of(contents)
  var editor = Editor.with_text(encoding.decode(contents), [])
  editor.set_cursor(0)
  Document { editor, encoding, on_disk }
}

pub fn Document.open(path: Path) -> Document {
  Document.new(io.read_text(path)) catch io.Error { reason: :missing, .. } { Document.new(none) }
}

// Fails with `changed` if another program has written the file since it was read.
pub fn Document.save(edit self, path: Path) {
  Snapshot { bytes: @on_disk.map(text => copy text.bytes) }.replace_if_unchanged(path, @contents())
  @on_disk = @contents()
}

pub fn Document.overwrite(edit self, path: Path) {
  io.save(path, @contents())
  @on_disk = @contents()
}

pub fn Document.text(self) -> Text { @editor.text() }

// Returns the text as it's written to a file.
pub fn Document.contents(self) -> Text { @encoding.encode(@text()) }

pub fn Document.is_modified(self) -> Bool { @contents() != (@on_disk else "") }

// Returns the caret's offset in `text()`.
pub fn Document.caret(self) -> Size { @editor.before_cursor.size }

// Lines and columns are counted from 0.
pub fn Document.caret_line(self) -> Size { @editor.before_cursor.count("\n") }

pub fn Document.caret_column(self) -> Size { tui.display_width(@left_of_caret()) }

pub fn Document.left_of_caret(self) -> Str {
  (above, line) = @editor.before_cursor.cut_last('\n')
  line else above
}

pub fn Document.move_caret(edit self, offset: Size) { @editor.set_cursor(offset) }

// A skip is a few lines, or less if they're long enough to wrap in the preview.
const skip_lines = 5
const max_skip_bytes = 160

pub fn Document.skip_forward(edit self) {
  lines = @editor.after_cursor.first_bytes(max_skip_bytes).split('\n').list()
  @move_caret(@caret() + lines.first_items(skip_lines + 1).join("\n").size)
}

pub fn Document.skip_back(edit self) {
  lines = @editor.before_cursor.last_bytes(max_skip_bytes).split('\n').list()
  @move_caret(@caret() - lines.last_items(skip_lines + 1).join("\n").size)
}

// Returns false if the event has nothing to do with editing.
pub fn Document.handle(edit self, event: Event, page_lines: Size) -> Bool {
  match event {
    :key(:enter, :plain) => _ = @editor.handle_event(:paste("\n"))
    :key(:tab, :plain) => _ = @editor.handle_event(:paste("\t"))
    :key(:char('z'), :ctrl) => _ = @editor.undo()
    :key(:char('z'), :alt) => _ = @editor.redo()
    :key(:home, :ctrl) => @move_caret(0)
    :key(:end, :ctrl) => @move_caret(@text().size)
    :key(:page_up, :plain) => for _ in 0..page_lines { _ = @editor.handle_event(:key(:up, :plain)) }
    :key(:page_down, :plain) => for _ in 0..page_lines {
      _ = @editor.handle_event(:key(:down, :plain))
    }
    else => return @editor.handle_event(event)
  }

  true
}
