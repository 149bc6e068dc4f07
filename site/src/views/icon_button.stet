import icons { Icon }

pub view IconButton(label: Str, children: view(), ...button) {
  <button class="ghost icon" aria-label={label} data-tip={label} ...>children()</button>
}

// This has no tooltip. It gets the focus as a dialog opens, and a tooltip would take the first
// Escape.
pub view CloseButton(...button) {
  <button class="ghost icon" aria-label="Close" ...><Icon name={icons.x}/></button>
}
