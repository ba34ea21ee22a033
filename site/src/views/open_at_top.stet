// A browser scrolls a new dialog to whatever has the focus, which may be a button at its foot. Draw
// this in any dialog that may be taller than the window, and give it that dialog's id.
pub view OpenAtTop(id: Str) {
  task scroll_up { Window.scroll(id, 0, 0) }
}
