// A village that's scored by its smells, as a beagle follows the trails of yesterday's errands.
import widgets/toasts
import widgets/tooltips
import ./keys
import ./views/controls { Controls }
import ./views/legend { Legend }
import ./views/map { VillageMap }
import ./views/masthead { Masthead }
import ./views/notebook { Notebook }
import ./views/toolbox { Toolbox }

view Page() {
  <div class="page" on.keydown={keys.press(event)}>
    <Masthead/>
    <main>
      <Toolbox/>
      <section class="stage" aria-label="Village">
        <Controls/>
        <VillageMap/>
        <Legend/>
      </section>
      <Notebook/>
    </main>
    <toasts.ToastList/>
    <tooltips.Tooltips/>
  </div>
}
