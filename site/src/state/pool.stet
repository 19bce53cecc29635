// Progress that every tab adds to, such as a best score.
import json { Json }
import storage

// `stored` is the slot for `key`, and `merge` adds to a value. What the browser won't store is held
// for the visit, and weighed afresh at each try, so it can't erase another tab's or be lost to it.
pub helper pool<T: Json + Copy + Owned + Equal>(
  key: Str,
  stored: storage.slot<T>,
  merge: fn(edit T, T),
  shows_notice: Bool = false,
) {
  // A slot that has failed to save stops following other tabs, and its `change` may fail for good.
  // So `stored` is only read, and this one is only set.
  live writer = storage.slot(key, stored.value, shows_notice: shows_notice)

  pub live value = if @writer.has_failed {
    merged(stored.value, @writer.value)
  } else {
    stored.value
  }

  pub live is_unsaved = @value != stored.value

  // This also stores whatever is being held.
  pub fn add(more: T) {
    stored.read_again()
    total = merged(@value, more)
    if total == stored.value { return }
    @writer.set(total)
    stored.read_again()
  }

  pub fn save_again() {
    if @is_unsaved { add(@value) }
  }

  fn merged(take kept: T, more: T) -> T {
    merge(edit kept, more)
    kept
  }
}
