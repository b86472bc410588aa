// The clipboard is behind a port, since a test can't otherwise have the browser refuse.

pub port Copying {
  write(text: Str) within forever -> copied | refused
}

pub data BrowserClipboard {}

pub BrowserClipboard is Copying {
  fn write(self, text: Str) -> Copying.write {
    if await Clipboard.write(text) { :copied } else { :refused }
  }
}
