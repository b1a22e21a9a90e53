// Help for someone whose eyes are on the canopy. If a browser refuses it, the count goes on.
import browser

// Keeps the screen on while `is_wanted` holds.
pub view KeepAwake(is_wanted: Bool) {
  var lock: WakeLockSentinel? = none

  task hold_wake_lock {
    restart on is_wanted

    if @lock.take() is some(held) {
      await held.release() catch _ {}
    }

    while is_wanted and navigator.supports("wakeLock") {
      @lock = some(await navigator.wake_lock.request()) catch _ { none }

      // The browser drops the lock whenever the page is hidden.
      await Window.wait_for(["visibilitychange"])
    }
  }
}

// It's a buzz and not a chime, which would disturb the birds.
pub fn signal_time_up() {
  if navigator.supports("vibrate") { _ = navigator.vibrate(600) }
}
