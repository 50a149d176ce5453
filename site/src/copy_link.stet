// The button that copies a link. It's only given the link, so it can't change the visit.
import browser

// The clipboard is behind a port, since a test can't make the browser refuse to copy.
pub port Copier {
  write(text: Str) within forever -> copied | refused
}

pub data BrowserCopier {}

pub BrowserCopier is Copier {
  fn write(self, text: Str) -> Copier.write {
    if await Clipboard.write(text) { :copied } else { :refused }
  }
}

pub view CopyLink(path: Str) {
  var label = "Copy link"

  action copy_address() {
    restart if running

    answer = await Copier.write("{window.origin}{path}")
    @label = if answer is :copied { "Copied" } else { "Not copied" }
    await sleep(2s)
    @label = "Copy link"
  }

  <button class="copy" aria-live="polite" on.click={copy_address()}>{@label}</button>
}
