// What a normal week needs, which sets each food's pace. Only a manager can change it.
import ../../src/account
import ../../src/schedule
import ./layout { KitchenLayout }
import ./schedule_form { ScheduleForm, ScheduleSummary }

view WeekScreen() at "/week" in KitchenLayout {
  live me = await Server.account.me()
  live days = await Server.schedule.get()

  <title>"A normal week"</title>
  <header>
    <hgroup>
      <h1>"A normal week"</h1>
      <p>"The forecast plays these amounts forward, week after week."</p>
    </hgroup>
  </header>
  <div class="with-aside">
    if @me.is_manager { <ScheduleForm saved={@days}/> } else { <ScheduleSummary saved={@days}/> }
  </div>
}
