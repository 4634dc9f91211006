// Texts that are kept in the browser. Each has its own key, so that tabs don't undo each other's
// saves and a damaged one spoils no other. They're read afresh each time, in case of another tab.

data Unsaved { text: Text, replaces: Text? }

// What the browser wouldn't take lasts here for as long as the page does.
var unsaved = Map<Text, Unsaved>()
pub live has_failed = not @unsaved.is_empty()

pub fn get(key: Str) -> Text? {
  stored = Storage.get(:local, key)
  match @unsaved.get(key) {
    some(waiting) if waiting.replaces == stored => waiting.text
    else => stored
  }
}

pub fn set(key: Str, text: Str) {
  if not Storage.set(:local, key, text) {
    @unsaved[key] = Unsaved { text, replaces: Storage.get(:local, key) }
    return
  }

  // There may be room for the rest now, unless another tab has saved something newer.
  for other, waiting in copy @unsaved {
    is_stale = other == key or Storage.get(:local, other) != waiting.replaces
    if is_stale or Storage.set(:local, other, waiting.text) { _ = @unsaved.swap_remove(other) }
  }
}

// A key may come twice.
pub fn keys() -> List<Text> { Storage.keys(:local) + @unsaved.keys() }
