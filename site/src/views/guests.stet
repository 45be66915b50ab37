// The adventurers' pictures.
import ../rules/calendar { Day }
import ../words/parties { Guest, Hat, guests_on, party_blurb, party_name }

// A guest faces right, and the origin is between their feet.
pub view Adventurer(guest: Guest) {
  <g stroke="#17121c" stroke-width="1.4" stroke-linejoin="round">
    <path d="M-4-5v5h3m5-5v5h3" fill="none" stroke-width="3"/>
    <rect x="-13" y="-20" width="8" height="11" rx="3" fill="#8a5f3c"/>
    <path d="M-9-4q0-19 9-19t9 19z" fill={guest.coat}/>
    <circle cy="-26" r="7.5" fill={guest.skin}/>
    <path d="M1-26.5v2m4-2v2" stroke-width="1.7" stroke-linecap="round"/>
    <Headgear hat={guest.hat} color={guest.coat}/>
  </g>
}

view Headgear(hat: Hat, color: Literal) {
  match hat {
    :wizard => <path d="M-12-29l6-3 2-10-4-4q10-1 14 14l6 3z" fill={color}/>
    :helmet => {
      <path d="M0-35q-2-10-12-5 5 0 6 7z" fill={color}/>
      <path d="M-8-21v-7a8 8 0 0 1 16 0H-2v7z" fill="#c9cfdb"/>
    }
    :hood => <path d="M-9-19q-2-9-4-16 18-5 22 7-7-3-11 0v9z" fill={color}/>
    :feather => {
      <path d="M-2-34q-3-9-12-9 1 8 9 11z" fill="#f4efd8"/>
      <path d="M-9-28q2-9 10-8l11 7z" fill={color}/>
    }
    :bun => {
      <circle cx="-4" cy="-36" r="4.5" fill="#dcdae0"/>
      <path d="M-7-22q-4-13 7-12 6 0 7 5-9-2-14 7z" fill="#dcdae0"/>
    }
    :lamp => {
      <path d="M-9-29a9 8 0 0 1 18 0z" fill="#d9a640"/>
      <circle cx="6" cy="-33" r="2.8" fill="#fffbe0"/>
    }
    :topper => {
      <path d="M-11-30h4l-1-14H8L7-30h4v1.5h-22z" fill="#3c3548"/>
      <path d="M-7-33H7" stroke="#ffd04a" stroke-width="2.5"/>
    }
  }
}

pub view PartyHeading(day: Day) {
  live guests = guests_on(day)

  <div class="party">
    <svg viewBox="-36 -56 72 68" aria-hidden="true">
      for i, guest in @guests key i {
        <g transform="translate({i * 20 - (@guests.size - 1) * 10 + 1} 0)">
          <Adventurer guest={guest}/>
        </g>
      }
    </svg>
    <hgroup>
      <h2>{party_name(day)}</h2>
      <p>{party_blurb(day)}</p>
    </hgroup>
  </div>
}
