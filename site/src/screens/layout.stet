// The frame around every screen.
import icons { Icon }
import router
import widgets/dialog
import widgets/toasts
import widgets/tooltips
import ../parts/drawing { Sketch, Weaves }
import ../store
import ./adding { Adding }
import ./editing { Editing }
import ./welcome { Welcome }

pub view Layout(children: view()) {
  live is_empty = store.wardrobe.garments.is_empty()

  <div class="shell">
    <header>
      <Masthead/>
      if not @is_empty {
        <nav aria-label="Screens">
          <NavLink to="/" icon={icons.sunrise} label="Today"/>
          <NavLink to="/calendar" icon={icons.calendar_days} label="Calendar"/>
          <NavLink to="/wardrobe" icon={icons.shirt} label="Wardrobe"/>
          <NavLink to="/insights" icon={icons.spool} label="Insights"/>
          <NavLink to="/laundry" icon={icons.washing_machine} label="Laundry"/>
        </nav>
      }
      <a class="button ghost icon" href="/settings" aria-label="Settings" data-tip="Settings">
        <Icon name={icons.settings}/>
      </a>
    </header>
    <main class="flow">
      <Notices/>
      // A backup can be restored before there are any clothes.
      if @is_empty and router.segments() != ["settings"] { <Welcome/> } else { children() }
    </main>
    <Adding/>
    <Editing/>
    <Weaves/>
    <dialog.ConfirmDialog/>
    <toasts.ToastList/>
    <tooltips.Tooltips/>
  </div>
}

// The warning takes the title's place, where it's always in view, and covers and moves nothing.
view Masthead() {
  <a class="brand" href="/">
    <Sketch kind={:sweater} color={:rust}/>
    <span class.sr-only={store.is_unsaved}>"What I Actually Wear"</span>
  </a>
  if store.is_unsaved {
    <p class="unsaved" role="alert">
      <strong>"Your changes aren't saved. "</strong>
      <a href="/settings">"Get a backup in Settings."</a>
    </p>
  }
}

view NavLink(to: Href, icon: icons.Drawing, label: Str) {
  live is_current = "/{router.segments().first() else ""}" == to

  <a href={to} aria-current={if @is_current { "page" }}>
    <Icon name={icon}/>{label}
  </a>
}

view Notices() {
  if store.is_sample {
    <p class="sample-notice">
      "This is a sample, so change what you like."
      <button
        class="small"
        on.click={
          store.close_sample()
          router.push("/")
        }
      >
        "Leave the sample"
      </button>
    </p>
  } else if store.is_unreadable {
    <p class="alert danger" role="alert">
      "The wardrobe that's saved in this browser can't be read. In Settings you can download it as it is, or restore a backup."
    </p>
  }
}
