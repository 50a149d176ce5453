// Where the browser keeps the waits.
//
// Its storage has no lock, so a tab that replaced a valley's wait might replace a deeper one that
// another tab had just kept. So a wait is never replaced. Each has a key of its own, the deepest
// counts, and a tab only clears away those that are shallower than one that it has kept.
import ./pupil { Width }

pub data Wait { valley: u32, width: Width }

fn key_of(wait: Wait) -> Text { "valley/{wait.valley}/{wait.width}" }

// Anything but what `write` would have written is no wait at all.
fn parse(key: Str, value: Str) -> Wait? {
  claim if result is some(wait) { wait.width > 0 and key == key_of(wait) }

  (number, _) = (try key.strip_prefix("valley/")).cut('/')
  wait = Wait { valley: try u32.of(try number.to_int()), width: try Width.of(try value.to_int()) }
  if wait.width > 0 and key == key_of(wait) { wait } else { none }
}

pub fn waits() -> List<Wait> {
  Storage.keys(:local).filter_map(key => parse(key, try Storage.get(:local, key)))
}

fn write(wait: Wait) -> Bool {
  claim before Storage.set(_, key, value) { key == key_of(wait) and value is not none }
  claim if result { Storage.set returned true }

  Storage.set(:local, key_of(wait), "{wait.width}")
}

fn erase(wait: Wait) {
  claim before Storage.set(_, key, _) { key == key_of(wait) }

  _ = Storage.set(:local, key_of(wait), none)
}

pub fn keep(wait: Wait) {
  // Whatever other tabs do meanwhile, a wait only goes once a deeper one is kept in its valley.
  claim before erase(other) {
    other.valley == wait.valley and other.width < wait.width and write(wait) returned true
  }

  claim before write(written) { written == wait }
  claim write called
  claim never uses Storage.set except [write, erase]

  if not write(wait) { return }
  for other in waits() {
    if other.valley == wait.valley and other.width < wait.width { erase(other) }
  }
}

pub fn forget(valley: u32) {
  claim before erase(wait) { wait.valley == valley }
  claim never uses Storage.set except [erase]

  for wait in waits() {
    if wait.valley == valley { erase(wait) }
  }
}
