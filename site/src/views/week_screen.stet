import ./box_menu { WeekMenu }
import ./cell_note { Legend }
import ./kitchen_plan { KitchenPlan, NextSessionButton }
import ./notices { ExpiredNotice }
import ./week_grid { WeekGrid }
import ./week_picker { WeekPicker }
import ./week_summary { WeekSummary }
import ./welcome { Welcome }

pub view WeekScreen() {
  <NextSessionButton/>
  <Welcome/>
  <div class="screen-bar"><WeekPicker><WeekMenu/></WeekPicker><WeekSummary/></div>
  <ExpiredNotice/>
  <WeekGrid/>
  <Legend/>
  <KitchenPlan/>
}
