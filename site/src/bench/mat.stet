// The cutting mat that a job's grid lies on, and how the survey's grid is fitted to a short screen.
// mat.css has the sizes.
import ../landmarks

pub view Mat(children: view(), has_pad: Bool = false, ...section) {
  <section class="mat" class.with-pad={has_pad} tabindex="-1" autofocus ...>children()</section>
}

// Each scroll goes only as far as it has to, and may undo those before it. So they go from what
// matters least to what matters most, and a screen shows as many as it has room for. An upright
// phone has just room for all three, and one that's held sideways may only have room for the last.
pub fn show_paper() {
  Window.scroll_into_view(landmarks.edits)
  Window.scroll_into_view(landmarks.pad)
  Window.scroll_into_view(landmarks.squares)
}
