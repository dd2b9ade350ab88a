// Sends in a party of the visitor's own, and follows it on a ticket.
import ../console
import ../rules/book { Obstacle }
import ../rules/clock { closing, slot_text, time_text }
import ../rules/party { PartySize, Visit, largest_party }
import ../rules/pass { Pass }
import ../rules/ticket { Ticket }
import ../rules/train { Seating }

pub view Kiosk() {
  var size: PartySize = 4
  live can_send = console.day.is_open() and console.ticket?.whereabouts is none | some(:rode(_, _))
  live offer = console.day.next_slot(@size, console.settings)

  <section class="panel">
    <h2>"Send in a party of your own"</h2>
    <div class="segmented" role="group" aria-label="Party size">
      for choice in 1..=largest_party {
        <button
          aria-label="Party of {choice}"
          aria-pressed={choice == @size}
          on.click={@size = choice}
        >
          "{choice}"
        </button>
      }
    </div>
    <div class="ways-in">
      <button
        disabled={not @can_send or console.posted_wait is none}
        on.click={console.send_to_line(@size)}
      >
        "Stand in line"
      </button>
      <button disabled={not @can_send or @offer is none} on.click={console.send_for_slot(@size)}>
        if @offer is some(slot) { "Take {slot_text(slot)}" } else { "No return times" }
      </button>
    </div>
    if console.ticket is some(ticket) {
      <PrintedTicket ticket={ticket}/>
    } else {
      <p class="hint">"Try taking a return time, and then breaking the ride just before it."</p>
    }
  </section>
}

view PrintedTicket(ticket: Ticket) {
  <div class="ticket">
    <p class="admit">"The Kestrel · Admit {ticket.party.size}"</p>
    match ticket.whereabouts {
      :holding(pass) if pass.is_all_day and pass.is_sent_out => <Print
        headline="Valid all day"
        detail="Come back any time before {time_text(closing)}."
      />
      :holding(pass) if pass.is_all_day => <Print
        headline="Valid all day"
        detail="The ride was stopped in your {slot_text(pass.slot)} slot. Come back any time before {time_text(closing)}."
      />
      :holding(pass) => <Print
        headline={slot_text(pass.slot)}
        detail="Enjoy the park, and come back then."
      />
      :in_line(visit, ahead) => <Print
        headline="{ahead} ahead of you"
        detail="In line since {time_text(visit.joined_at)}. {how_text(visit)}"
      />
      :rode(seating, time) => <Print
        headline="Rode at {time_text(time)}"
        detail={ride_text(seating, time)}
      />
    }
    // The button comes first, so that it stays under the pointer as the next line appears.
    if ticket.whereabouts is :holding(pass) { <Postpone pass={pass}/> }
    if ticket.moved_from is some(slot) { <p>"Moved from {slot_text(slot)}"</p> }
    if ticket.sent_out_at is some(time) {
      <p>"You were sent out at {time_text(time)}, when the lines were cleared."</p>
    }
  </div>
}

view Postpone(pass: Pass) {
  live obstacle = console.day.obstacle(pass, console.settings)

  <div class="postpone">
    <button
      class="small"
      aria-describedby="obstacle"
      disabled={@obstacle is not none}
      on.click={console.postpone()}
    >
      "Half an hour later"
    </button>
    <span id="obstacle">
      if @obstacle is some(obstacle) { {obstacle_text(obstacle)} }
    </span>
  </div>
}

table obstacle_text(obstacle: Obstacle) -> Str {
  :all_day      => "An all-day pass has no time to move."
  :past_closing => "A later time would be past closing."
  :paused       => "Return times are paused."
  :repair       => "The repair runs into the later slot."
  :no_room      => "The later slot has no room for your party."
}

view Print(headline: Str, detail: Str) {
  <p class="headline">{headline}</p>
  <p>{detail}</p>
}

fn ride_text(seating: Seating, time: Int) -> Text {
  row = seating.row + 1
  rows = if seating.behind > 0 { "rows {row} and {row + 1}" } else { "row {row}" }
  "You waited {time - seating.visit.joined_at} min, and sat in {rows}. {how_text(seating.visit)}"
}

fn how_text(visit: Visit) -> Text {
  match visit.entry {
    :walk_up => "The sign said {visit.posted} min."
    :return_time => "You came at your return time."
    :all_day => "You used an all-day pass."
    :single => "You came as a single rider."
  }
}
