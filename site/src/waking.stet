// A tab that was frozen has missed the others' saves, so each slot is read again when it wakes.

pub fn wait() {
  await Window.wait_for(["visibilitychange", "pageshow", "focus"])
}
