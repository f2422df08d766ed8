// A sentence that a link may lead to. If one has, it's outlined and takes the focus.
pub view Spotlight(is_on: Bool, children: view()) {
  if is_on { <Outlined>children()</Outlined> } else { children() }
}

view Outlined(children: view()) {
  task take_focus { Window.focus("spotlight") }

  <span id="spotlight" tabindex="-1">children()</span>
}
