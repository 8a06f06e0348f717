import icons { Icon }

// A button that shows only an icon. Its label is its tooltip too.
pub view IconButton(label: Str, icon: icons.Drawing, ...button) {
  <button type="button" class="icon ghost" aria-label={label} data-tip={label} ...>
    <Icon name={icon}/>
  </button>
}
