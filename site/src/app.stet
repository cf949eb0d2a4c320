import widgets/toasts
import widgets/tooltips
import ./views/kitchen_plan { KitchenPlan }
import ./views/undo_buttons { UndoButtons, press_undo_keys }
import ./views/week_grid { WeekGrid }
import ./views/week_picker { WeekPicker }

view Page() {
  <div class="app" on.keydown={press_undo_keys(event)}>
    <header class="top-bar"><h1>"Lunch Box Batch Grid"</h1><UndoButtons/></header>
    <main>
      <WeekPicker/>
      <WeekGrid/>
      <KitchenPlan/>
    </main>
    <toasts.ToastList/>
    <tooltips.Tooltips/>
  </div>
}
