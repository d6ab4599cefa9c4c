// The two kinds of text that `--rescan` may replace. It replaces most files if they're plain text
// at all, since a clerk may have edited the list. But a file that starts with `CKS1` may be a
// damaged scan, whose dark pixels can read as tabs and which can be cut off anywhere. So that's
// held to the stricter shape of a list that nobody has added to.

import printf

// Whether this is UTF-8, with no control characters but tabs, carriage returns and line feeds.
pub fn is_plain_text(contents: [u8]) -> Bool {
  not contents.any(byte => is_stray_control(byte))
    and contents.utf8() is some(text)
    and not text.chars.any(char => char is '\u{80}'..='\u{9F}')
}

pub fn is_stray_control(byte: u8) -> Bool {
  (byte < ' ' or byte == 0x7f) and byte is not '\t' | '\r' | '\n'
}

// Whether `report.rescan_list` could have written this, allowing for an editor that ends lines in
// CR LF. Unlike other plain text, a list ends in a line feed, and has no tab or other character
// that the report would replace in a name.
pub fn could_be_list(contents: [u8]) -> Bool {
  text = contents.utf8() else return false
  (text.is_empty() or text.ends_with("\n"))
    and text.lines().all(line => printf.replace_control_chars(line) == line)
}
