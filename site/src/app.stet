import icons { Icon }
import widgets/dialog
import widgets/tabs
import ./charts/logger { Logger }
import ./copier { BrowserCopier, Copier }
import ./debrief/debrief { Debrief }
import ./foreman { Foreman }
import ./job_card { JobCard }
import ./rules/judging/awards { Award }
import ./rules/progress { Address }
import ./scene/scene { Scene }
import ./session/controls
import ./session/links
import ./session/screen
import ./session/store
import ./toolbar { Toolbar }

with Copier = BrowserCopier {}

// Whichever handler calls `earn`, it passes an award that the rules have just given.
claim before progress.Progress.earn(_, award) { awards.award_for returned award }

// Whichever button leads there, work or an award is discarded only if the trainee has said yes.
claim before progress.Progress.start_over(_) { dialog.confirm returned true }

claim before progress.Progress.open_call_out(_, number) {
  dialog.confirm returned true
    or progress.Progress.loses_nothing_by_opening(_, number) returned true
}

view Page() {
  <div class="app">
    <header class="masthead">
      <h1><Icon name={icons.heater}/>"Balancing the Radiators"</h1>
      <tabs.Tabs
        id="houses"
        aria-label="Houses"
        items={Address.all}
        selected={store.address}
        on.select={controls.go_to(value)}
      >
        view label(place) { {place.title} <Medal award={store.award_at(place)}/> }
      </tabs.Tabs>
    </header>
    <main>
      if links.failure is some(failure) {
        <p class="alert warning link-failure" role="alert">{failure}</p>
      }
      <tabs.Panel id="houses" class="workbench">
        <div class="site">
          <Toolbar/><Scene/><Foreman key={store.address} starts_on={store.address == :cottage}/>
        </div>
        <aside><JobCard/><Logger/></aside>
      </tabs.Panel>
    </main>
    if screen.is_debriefing { <Debrief job={screen.job}/> }
    <dialog.ConfirmDialog/>
  </div>
}

view Medal(award: Award) {
  match award {
    :unearned => {}
    :tick => <span class="medal" role="img" aria-label="Balanced">"✓"</span>
    :one_star => <span class="medal star" role="img" aria-label="Balanced with patience">"★"</span>
    :two_stars => <span
      class="medal star"
      role="img"
      aria-label="Balanced with patience and a new radiator"
    >
      "★★"
    </span>
  }
}
