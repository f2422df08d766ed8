// The sentence that a link leads to. It's outlined, and takes the focus as it appears.
pub view Spotlight(children: view()) {
  task take_focus { Window.focus("spotlight") }

  <span id="spotlight" tabindex="-1">children()</span>
}
