import widgets/toasts
import widgets/tooltips
import ./views/cell_note { Legend }
import ./views/week_summary { WeekSummary }
import ./views/kitchen_plan { KitchenPlan }
import ./views/undo_buttons { UndoButtons, press_undo_keys }
import ./views/week_grid { WeekGrid }
import ./views/week_picker { WeekPicker }

view Page() {
  <div class="app" on.keydown={press_undo_keys(event)}>
    <header class="top-bar"><h1>"Lunch Box Batch Grid"</h1><UndoButtons/></header>
    <main>
      <div class="week-bar"><WeekPicker/><WeekSummary/></div>
      <WeekGrid/>
      <Legend/>
      <KitchenPlan/>
    </main>
    <toasts.ToastList/>
    <tooltips.Tooltips/>
  </div>
}
