// Keeps the screen from going dark. It's behind a port, since a test can't see the browser's lock.
import browser

pub port WakeLocks {
  request() within forever -> granted | refused
  release() within forever
}

var held: WakeLockSentinel? = none

fn request_lock() -> WakeLocks.request {
  if not navigator.supports("wakeLock") { return :refused }
  @held = await navigator.wake_lock.request(:screen) catch _ { return :refused }
  :granted
}

fn release_lock() {
  if @held.take() is some(lock) {
    await lock.release() catch _ {}
  }
}

pub data BrowserWakeLocks {}

pub BrowserWakeLocks is WakeLocks {
  fn request(self) -> WakeLocks.request { await request_lock() }

  fn release(self) -> WakeLocks.release {
    await release_lock()
    :ok
  }
}
