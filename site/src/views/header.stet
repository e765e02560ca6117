// The bar above the desk, with the title and the buttons that act on the whole sheet.
import browser
import icons { Icon }
import widgets/dialog
import widgets/menus
import widgets/toasts
import ../art/picture
import ../rules/patent
import ../rules/samples { Sample }
import ../rules/start { Start }
import ../state/drive
import ../state/history
import ../state/screen
import ../state/start_over
import ../state/visit
import ../state/workshop

pub view Header() {
  var is_sharing = false
  live is_blank = workshop.machine.gears.is_empty()

  <header>
    <h1>"The " <em>"Suspicious"</em> " Gear Pen"</h1>
    <div class="actions" class.visiting={visit.is_visiting}>
      <NewMenu/>
      if not visit.is_visiting { <HistoryButtons/> }
      <IconButton
        label={if drive.is_paused { "Run" } else { "Pause" }}
        icon={if drive.is_paused { icons.play } else { icons.pause }}
        on.click={drive.toggle_pause()}
      />
      <button aria-label="Save picture" disabled={@is_blank} on.click={save_picture()}>
        <Icon name={icons.download}/>
        <span class="roomy">"Save picture"</span>
      </button>
      if visit.is_visiting {
        <button class="primary" on.click={visit.go_home()}>"Draw your own"</button>
      } else {
        <button class="primary" disabled={@is_blank} on.click={@is_sharing = true}>"Share"</button>
      }
    </div>
    if @is_sharing { <Share on.close={@is_sharing = false}/> }
  </header>
}

view NewMenu() {
  // The question counts as declined if the person goes to another address meanwhile.
  action ask_to_start_over(start: Start) {
    skip if running

    if start_over.has_own_drawing() {
      is_agreed = await dialog.confirm(
        "Replace your drawing?",
        detail: if visit.is_visiting {
          "Only one sheet is kept, and yours has a drawing on it. “Draw your own” shows it."
        } else {
          "Only one sheet is kept. Share makes a link that would keep this one."
        },
        accept: "Replace",
        decline: "Keep it",
        is_destructive: true,
      )
      if not is_agreed { return }
    }

    start_over.replace_sheet(start)
  }

  <menus.Menu>
    view label() { "New" }
    if visit.visited is some(original) {
      <menus.MenuItem on.click={ask_to_start_over(:copy_of(original))}>
        "A copy of this machine"
      </menus.MenuItem>
    }
    for sample in Sample.all {
      <menus.MenuItem on.click={ask_to_start_over(:sample(sample))}>{sample.label}</menus.MenuItem>
    }
  </menus.Menu>
}

view HistoryButtons() {
  <IconButton
    label="Undo"
    icon={icons.undo_2}
    disabled={not history.can_undo}
    on.click={history.step_back()}
  />
  <IconButton
    label="Redo"
    icon={icons.redo_2}
    disabled={not history.can_redo}
    on.click={history.step_forward()}
  />
}

view IconButton(label: Str, icon: icons.Drawing, ...button) {
  <button class="icon ghost" aria-label={label} data-tip={label} ...><Icon name={icon}/></button>
}

fn save_picture() {
  svg = picture.svg(workshop.invention, screen.orientation)
  Files.download(File([svg], "perpetual-motion.svg", type: "image/svg+xml"))
  toasts.show("Saved. Open it in a browser to see it run.")
}

view Share(on.close) {
  var link = "{window.location.href.cut('#').0}#{patent.to_link(workshop.invention)}"

  action copy_link() {
    skip if running

    toasts.show(
      if await Clipboard.write(@link) { "Copied." } else { "Copy it from the box instead." }
    )
  }

  <dialog.Dialog aria-label="Challenge a friend" on.close={on.close()}>
    <div class="stack">
      <h2>"Challenge a friend"</h2>
      <p>"The whole machine is in this link. They can turn its wheels and hunt for its plug."</p>
      <input aria-label="Link" readonly value={@link}/>
      <div class="row">
        <button class="primary" on.click={copy_link()}>"Copy link"</button>
        <button on.click={on.close()}>"Close"</button>
      </div>
    </div>
  </dialog.Dialog>
}
