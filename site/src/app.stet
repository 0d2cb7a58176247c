import widgets/tabs
import ./chart { Caption, Chart }
import ./controls { Projector, Sorter }

view Page() {
  <main class="theater dark">
    <header class="marquee">
      <h1>"Stacked Raccoon Chart"</h1>
      <Sorter/>
    </header>
    <tabs.Panel id="scenes">
      <Caption/>
      <Chart/>
    </tabs.Panel>
    <Projector/>
  </main>
}
