// The list of valleys, and the button that opens it.
import router
import widgets/dialog
import widgets/list_keys
import ./captions
import ./memory { Memory }

// The list goes when this view does, so it's closed by leaving rest.
pub view Valleys(memory: Memory, current: u32, on.forget) {
  var is_open = false

  fn open() {
    @is_open = true
    Window.scroll_into_view("valley-{current}")
  }

  // Back and Forward close it too.
  task close_on_arrival {
    restart on current

    @is_open = false
  }

  fn go_to(valley: u32) {
    @is_open = false
    if valley != current { router.push("/?valley={valley}") }
  }

  <button aria-haspopup="dialog" on.click={open()}>"Valleys"</button>
  if @is_open {
    // A key that's held down would open and close the list fast enough to flash.
    <dialog.Dialog
      class="valleys"
      aria-label="Valleys"
      on.close={@is_open = false}
      on.keydown.enter={if event.repeat { event.prevent_default() }}
    >
      <div class="actions">
        <button on.click={go_to(memory.next_new(current))}>"A new valley"</button>
        if memory.has(current) {
          <button on.click={on.forget()}>"Forget valley {current}"</button>
        }
        <button on.click={@is_open = false}>"Close"</button>
      </div>
      <p role="status">
        if not memory.unkept.is_empty() { "This browser isn't keeping your wait." }
      </p>
      <Rows memory={memory} current={current} on.choose={go_to(value)}/>
    </dialog.Dialog>
  }
}

pub fn focus_row(valley: u32) { Window.focus("valley-{valley}") }

view Rows(memory: Memory, current: u32, on.choose: u32) {
  live waits = memory.list(current)

  fn move_focus(from: Size, event: KeyEvent) {
    move = list_keys.move_for(event.key, :column) else return
    to = list_keys.item_after(move, from, @waits.size, :stop, _ => true) else return
    event.prevent_default()
    focus_row(@waits[to].valley)
  }

  <ul>
    for k, wait in @waits key wait.valley {
      <li>
        <button
          id="valley-{wait.valley}"
          aria-current={if wait.valley == current { "true" }}
          on.click={on.choose(wait.valley)}
          on.keydown={move_focus(k, event)}
        >
          {captions.label_for(wait)}
        </button>
      </li>
    }
  </ul>
}
