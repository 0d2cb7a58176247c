import widgets/tabs
import widgets/tooltips
import ./case_files { CaseFiles }
import ./chart { Caption, Screen }
import ./controls { Projector, Sorter }
import ./flicker { FlickerSwitch }
import ./guide { Guide }
import ./keys
import ./notebook { Notebook }
import ./steady { SteadyMain }

view Page() {
  <SteadyMain class="theater dark" on.keydown={keys.press(event)}>
    <header class="marquee">
      <h1>"Stacked Raccoon Chart"</h1>
      <Sorter/>
    </header>
    <tabs.Panel id="scenes">
      <Caption/>
      <Screen/>
    </tabs.Panel>
    <Projector/>
    <div class="small-print"><keys.Reminder/><FlickerSwitch/></div>
    <Guide/>
    <CaseFiles/>
    <Notebook/>
    <tooltips.Tooltips/>
  </SteadyMain>
}
