// Keeps the second half of a double click from acting on whatever the first half left under it.

// The next row or point may take the place of what's removed, behind the very same button.
pub view RemoveButton(on.remove, children: view(), ...button) {
  <button on.click={if event.click_count <= 1 { on.remove() }} ...>children()</button>
}
