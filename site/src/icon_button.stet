import icons { Icon }

// A button with only a picture. Its label is its tooltip too.
pub view IconButton(icon: icons.Drawing, label: Str, ...button) {
  <button type="button" class="ghost icon small" aria-label={label} data-tip={label} ...>
    <Icon name={icon}/>
  </button>
}
