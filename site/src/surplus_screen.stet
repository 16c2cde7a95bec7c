// What the kitchen won't get to, across all of its foods.
import ../../src/pantry
import ./layout { KitchenLayout }
import ./moves { MoveDialog, OpenMove }
import ./needed_again { NeededAgain }
import ./pile_cards { PileCards, piles_of }
import ./reminders { Reminders }

view SurplusScreen() at "/surplus" in KitchenLayout {
  live kitchen = await Server.pantry.kitchen()
  live stocks = await Server.pantry.all()
  live surplus = piles_of(@stocks, :surplus)
  live aside = piles_of(@stocks, :aside)
  live expired = piles_of(@stocks, :expired)
  var opened: OpenMove? = none

  <title>"Surplus"</title>
  <hgroup>
    <h1>"Surplus"</h1>
    <p>
      "What we won't get to at our usual pace. "
      if @kitchen.is_manager {
        "Give it away while it's still good."
      } else {
        "Cook it if you can."
      }
    </p>
  </hgroup>
  if @opened is some(opened) {
    <MoveDialog opened={opened} stocks={@stocks} today={@kitchen.today} on.close={@opened = none}/>
  }
  <Reminders stocks={@stocks} kitchen={@kitchen}/>
  <section id="surplus">
    <h2>"Will be left over"</h2>
    if @surplus.is_empty() {
      <p class="muted">"The forecast leaves nothing over."</p>
    } else {
      <PileCards piles={@surplus} kitchen={@kitchen} on.open={@opened = value}/>
    }
  </section>
  <section id="aside">
    <h2>"Set aside to give away"</h2>
    for stock in @stocks key stock.food.id { <NeededAgain stock={stock}/> }
    if @aside.is_empty() {
      <p class="muted">"Nothing is set aside."</p>
    } else {
      <PileCards piles={@aside} kitchen={@kitchen} on.open={@opened = value}/>
    }
  </section>
  if not @expired.is_empty() {
    <section id="expired">
      <h2>"Past its date"</h2>
      <PileCards piles={@expired} kitchen={@kitchen} on.open={@opened = value}/>
    </section>
  }
}
