// One line, seen from above. Each dot is a guest.
import ../rules/party { PartySize, Visit, headcount }
import ./switchback { Spot, Switchback, guest_pitch, lane_height, party_length }

pub view Queue(name: Str, line: [Visit], ground: Switchback) {
  live spots = ground.arrange(line)
  live unseen = headcount(line[@spots.size..])

  <figure>
    <figcaption>
      <span>{name}</span>
      <span class="headcount">
        {headcount(line).with_noun("guest", "guests")}
        if @unseen > 0 { ", {@unseen} of them out on the midway" }
      </span>
    </figcaption>
    <svg viewBox="0 0 {ground.width} {ground.lanes * lane_height}" aria-hidden="true">
      for lane in 1..ground.lanes {
        // Each rail leaves a gap where the line turns into the lane below it.
        from = if ground.starts_right(lane) { 0 } else { lane_height }
        <path class="rail" d="M{from} {lane * lane_height}h{ground.width - lane_height}"/>
      }
      for spot in @spots { <Huddle spot={spot}/> }
    </svg>
  </figure>
}

view Huddle(spot: Spot) {
  party = spot.visit.party

  <g class="party entry-{spot.visit.entry.name}" style.translate="{spot.x}px {spot.y}px">
    if party.is_yours {
      length = party_length(party.size) + 6
      <rect class="ring" x={-length / 2} y="-11" width={length} height="22" rx="7"/>
    }
    for guest in 0..party.size {
      (x, y) = place_in_party(guest, party.size)
      <circle class="guest" cx={x} cy={y} r="3.5"/>
    }
  </g>
}

fn place_in_party(guest: Int, size: PartySize) -> (Int, Int) {
  x = guest / 2 * guest_pitch + (guest_pitch - party_length(size)) / 2
  is_unpaired = guest == size - 1 and guest % 2 == 0
  (x, if is_unpaired { 0 } else { guest % 2 * guest_pitch - guest_pitch / 2 })
}
