// An on-off switch. Give it a `label` if its `text` wouldn't tell a screen reader enough.
pub view Switch(text: Str, is_on: Bool, on.switch: Bool, label: Str? = none) {
  <label class="switch">
    {text}
    <input
      type="checkbox"
      role="switch"
      aria-label={label}
      checked={is_on}
      on.change={on.switch(checked)}
    />
  </label>
}
