// The browser's two clocks. They're behind a port, since a test can't make a page's date jump.

// Both are in milliseconds. The steady clock stops while the device sleeps. The date can be set.
pub data Reading { steady: Size, date: Int }

pub port Clocks {
  read() -> Reading
}

pub data BrowserClocks {}

pub BrowserClocks is Clocks {
  fn read(self) -> Reading {
    Reading { steady: Clock.monotonic_micros() / 1000, date: Clock.now().ms() }
  }
}
