// Says that what's in a field isn't what counts. Its line is always there, so that setting the
// field doesn't move another control under a double click.

pub view NotSetNotice(id: HtmlName, is_shown: Bool) {
  <small id={id} class="unlikely" role="status">
    if is_shown { "This isn't set yet." }
  </small>
}
