// The frame that every dialog has. It starts with the focus on its heading, so that it opens at its
// top and a stray Enter presses none of its buttons.
import widgets/dialog { Dialog }

pub view HeadedDialog(heading: Str, on.close, children: view(), ...Dialog) {
  <Dialog on.close={on.close()} ...>
    <h2 tabindex="-1" autofocus>{heading}</h2>
    children()
  </Dialog>
}
