import widgets/toasts

// Says why a change was refused, when there's no form to say it in. It stays longer than other
// messages, since it may name an entry to go and find.
pub fn show_refusal(reason: Str) { toasts.show(reason, kind: :error, duration: 10s) }
