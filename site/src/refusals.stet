// The one place where a refusal is caught and shown.
import widgets/toasts
import ./rules/refusal { Refusal }

// If it's refused, this tells the user why.
pub fn attempt(act: fn() fails Refusal) {
  act() catch reason { toasts.show(reason.message()) }
}
