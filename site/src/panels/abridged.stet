// Text in the chamber that may be too long for its place.
import page
import widgets/floating { Panel, Placement }

// It shows as many whole lines as fit, and then a button for the rest, which `label` names. The
// button takes room from the text, so give this a `key` that changes with the text and its place.
pub view Abridged(id: Literal, label: Str, children: view()) {
  var is_cut = false
  var is_open = false

  // A difference of under a pixel is the browser's rounding.
  task measure {
    await page.watch_rect("#{id} .abridged-text", box => {
      if box is some(whole) and page.rect("#{id}") is some(place) {
        @is_cut = whole.height > place.height + 1.0
      }
    })
  }

  fn close() {
    @is_open = false
    Window.focus("{id}-more")
  }

  <div id={id} class="abridged" on.keydown.escape={close()}>
    if @is_cut {
      <button
        id="{id}-more"
        class="link more"
        aria-label={label}
        aria-expanded={@is_open}
        on.click={@is_open = not @is_open}
      >
        "… more"
      </button>
      if @is_open {
        // It opens clear of the whole chamber, so that it doesn't cover a flag.
        <Panel
          id="{id}-whole"
          anchor={:element(".chamber")}
          placement={Placement { align: :center }}
          blocks_page={true}
          on.dismiss={close()}
        >
          <p class="whole-text" tabindex="0">children()</p>
        </Panel>
      }
    }
    <div class="abridged-text">children()</div>
  </div>
}
