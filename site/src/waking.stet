// A tab that was frozen has missed the others' saves, so each slot is read again when it wakes.

pub helper watch(on.wake) {
  task catch_up {
    loop {
      await Window.wait_for(["visibilitychange", "pageshow", "focus"])
      on.wake()
    }
  }
}
