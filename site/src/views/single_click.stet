// A button that ignores the second click of a double click. It's for one whose first click puts
// another command under the pointer, such as the next row's Delete, or Cancel for a new break.
pub view SingleClickButton(children: view(), on.press, ...button) {
  <button on.click={if event.click_count <= 1 { on.press() }} ...>
    children()
  </button>
}
