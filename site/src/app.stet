import ./charts/logger { Logger }
import ./debrief/debrief { Debrief }
import ./job_card { JobCard }
import ./scene/scene { Scene }
import ./session
import ./toolbar { Toolbar }

view Page() {
  <div class="app">
    <header class="masthead"><h1>"Balancing the Radiators"</h1></header>
    <main class="workbench">
      <div class="site"><Toolbar/><Scene/></div>
      <aside><JobCard/><Logger/></aside>
    </main>
    if session.is_debriefing {
      <Debrief work={session.current} on.close={session.close_debrief()}/>
    }
  </div>
}
