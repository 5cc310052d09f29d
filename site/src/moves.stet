// Tells the guest master what a change to the calendar has done to the book.
import widgets/toasts

pub fn tell_moves(done: Str, moved: Int) {
  effect = match moved {
    0 => "No remembrance has moved."
    1 => "1 remembrance has moved."
    else => "{moved} remembrances have moved."
  }

  toasts.show("{done}. {effect}", kind: :success)
}
