// What a file has that its text in the editor doesn't: a byte-order mark, and CR LF line endings.
// They're put back when it's saved, and its runs' files get them too.

const byte_order_mark = "\u{feff}"

pub data Encoding { mark: Text = "", line_break: Text = "\n" }

// A file with mixed line endings keeps its CRs in the text.
pub fn Encoding.of(contents: Str) -> Encoding {
  has_only_crlf = 0 < contents.count("\r\n") == contents.count("\n")
  Encoding {
    mark: if contents.starts_with(byte_order_mark) { byte_order_mark } else { "" },
    line_break: if has_only_crlf { "\r\n" } else { "\n" },
  }
}

pub fn Encoding.decode(self, contents: Str) -> Text {
  contents.trim_prefix(@mark).replace(@line_break, "\n")
}

pub fn Encoding.encode(self, text: Str) -> Text { @mark + text.replace("\n", @line_break) }
