// Help for someone whose eyes are on the canopy. If a browser refuses it, the count goes on.
import browser

// What a test can't see a browser do, so it's behind a port.
pub port Device {
  keep_screen_on() within forever -> ok | refused
  let_screen_sleep() within forever
  buzz()
  print()
}

// Keeps the screen on while `is_wanted` holds.
pub view KeepAwake(is_wanted: Bool) {
  task hold_wake_lock {
    restart on is_wanted

    _ = await Device.let_screen_sleep()
    while is_wanted {
      _ = await Device.keep_screen_on()

      // The browser drops the lock whenever the page is hidden.
      await Window.wait_for(["visibilitychange"])
    }
  }
}

var lock: WakeLockSentinel? = none

pub data BrowserDevice {}

pub BrowserDevice is Device {
  fn keep_screen_on(self) -> Device.keep_screen_on {
    if not navigator.supports("wakeLock") { return :refused }
    field_aids.lock = some(await navigator.wake_lock.request()) catch _ { return :refused }
    :ok
  }

  fn let_screen_sleep(self) -> Device.let_screen_sleep {
    if field_aids.lock.take() is some(held) {
      await held.release() catch _ {}
    }

    :ok
  }

  // It's a buzz and not a chime, which would disturb the birds.
  fn buzz(self) {
    if navigator.supports("vibrate") {
      _ = navigator.vibrate(600) catch _ { false }
    }
  }

  fn print(self) { Window.print() }
}
