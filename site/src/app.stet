import ./views/week_grid { WeekGrid }
import ./views/week_picker { WeekPicker }

view Page() {
  <div class="app">
    <header class="top-bar"><h1>"Lunch Box Batch Grid"</h1></header>
    <main>
      <WeekPicker/>
      <WeekGrid/>
    </main>
  </div>
}
