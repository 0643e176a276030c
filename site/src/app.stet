// A village that's scored by its smells, as a beagle follows the trails of yesterday's errands.
import widgets/toasts
import widgets/tooltips
import ./views/masthead { Masthead }
import ./views/toolbox { Toolbox }
import ./keys
import ./views/notebook { Notebook }
import ./views/legend { Legend }
import ./views/controls { Controls }
import ./views/map { VillageMap }

view Page() {
  <div class="page" on.keydown={keys.press(event)}>
    <Masthead/>
    <main>
      <Toolbox/>
      <section class="stage" aria-label="Village">
        <Controls/>
        <VillageMap/>
        <Legend/>
      </section>
      <Notebook/>
    </main>
    <toasts.ToastList/>
    <tooltips.Tooltips/>
  </div>
}
