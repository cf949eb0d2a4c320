import widgets/dialog
import widgets/tabs
import widgets/toasts
import widgets/tooltips
import ./rules/household { Household }
import ./screens { Screen }
import ./state
import ./views/dish_editor { DishEditor }
import ./views/dish_list { DishesScreen }
import ./views/family { FamilyScreen }
import ./views/food { Food }
import ./views/notices { ExclusionNotice, UnreadableNotice }
import ./views/portions { PortionsScreen }
import ./views/shopping_list { ShoppingScreen }
import ./views/undo_buttons { UndoButtons, press_undo_keys }
import ./views/week_screen { WeekScreen }

// Nothing that the parent has made is cleared away unless they've said yes.
claim before Household.afresh(_, _) {
  dialog.confirm returned true or state.is_untouched_sample returned true
}

claim before Household.remove_child(_, _) { dialog.confirm returned true }
claim before Household.remove_dish(_, _) { dialog.confirm returned true }

view Page() {
  <div class="app" on.keydown={press_undo_keys(event)}>
    <header class="top-bar">
      <h1><Food shape={:onigiri} color={:white}/>"Lunch Box Batch Grid"</h1>
      <tabs.Tabs
        id="screens"
        class="screens"
        aria-label="Screens"
        items={Screen.all}
        selected={screens.current}
        on.select={screens.show(value)}
      >
        view label(screen) { {screen.label} }
      </tabs.Tabs>
      <UndoButtons/>
    </header>
    <main>
      <UnreadableNotice/>
      <ExclusionNotice/>
      <tabs.Panel id="screens">
        match screens.current {
          :week => <WeekScreen/>
          :shopping => <ShoppingScreen/>
          :portions => <PortionsScreen/>
          :dishes => <DishesScreen/>
          :family => <FamilyScreen/>
        }
      </tabs.Panel>
    </main>
    <DishEditor/>
    <dialog.ConfirmDialog/>
    <toasts.ToastList/>
    <tooltips.Tooltips/>
  </div>
}
