// The little drawing of a group. Everyone marches to the left.
import ./program { Group }

pub view Figure(group: Group) {
  <svg class="figure costume-{group.id % 5}" viewBox="0 0 64 64" aria-hidden="true">
    match group.role {
      :float(_) => <Float/>
      :band => <Band/>
      :walkers => <Walkers/>
      :escort(_) => <Escort/>
    }
  </svg>
}

view Float() {
  <path
    class="costume"
    d="M22 24C20 14 14 11 9 16c5-1 7 5 8 9zM42 24c2-10 8-13 13-8-5-1-7 5-8 9z"
    transform="translate(0 -2)"
  />
  <circle class="skin" cx="32" cy="29" r="12"/>
  <path class="costume" d="M17 23h30l-8-5-7-14-7 14z"/>
  <path class="gold" d="M18 21h28v4H18z"/>
  for (x, y) in [(9, 15), (32, 4), (55, 15)] key x { <circle class="gold" cx={x} cy={y} r="2.6"/> }
  <path class="line" d="M27 28v1M37 28v1M26 34q6 6 12 0"/>
  <circle class="red" cx="32" cy="31" r="2.4"/>
  <rect class="white" x="3" y="40" width="58" height="16" rx="2"/>
  <path
    class="costume"
    d="M3 39h58v6a5.8 5.8 0 0 1-11.6 0 5.8 5.8 0 0 1-11.6 0 5.8 5.8 0 0 1-11.6 0 5.8 5.8 0 0 1-11.6 0A5.8 5.8 0 0 1 3 45z"
  />
  for x in [16, 48] { <circle class="wheel" cx={x} cy="58" r="4"/> }
}

view Band() {
  for x in [24, 48] {
    <Marcher x={x}>
      <path class="ink" d="M-5 18h10v10H-8l3-2z"/>
      <ellipse class="white" cy="15" rx="2" ry="4"/>
    </Marcher>
  }
  <path class="gold" d="M21 32l-10-2-7-7v16l7-5z"/>
  <circle class="drum" cx="41" cy="46" r="8"/>
}

view Walkers() {
  for x in [15, 32, 49] {
    <Marcher x={x}>
      <path class="costume" d="M-5 28L1 15l4 13z"/>
      <circle class="gold" cx="1" cy="15" r="2"/>
      <circle class="red" cx="-5" cy="32" r="1.6"/>
      <ellipse class="white" cy="37" rx="6" ry="2"/>
    </Marcher>
  }
}

view Escort() {
  for x in [22, 42] {
    <Marcher x={x}>
      <path class="ink" d="M-9 28q9-14 18 0z"/>
      <rect class="vest" x="-6" y="37" width="12" height="14" rx="3"/>
      <path class="white" d="M-6 44H6v3H-6z"/>
    </Marcher>
  }
}

view Marcher(x: Int, children: view()) {
  <g transform="translate({x} 0)">
    <path class="legs" d="M-2 52l-3 10M2 52l3 10"/>
    <rect class="costume" x="-6" y="36" width="12" height="18" rx="4"/>
    <circle class="skin" cy="31" r="5"/>
    children()
  </g>
}
