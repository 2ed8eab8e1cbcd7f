// The app's emblem.

const black: Literal = "#1b1b19"
const cream: Literal = "#efe3c2"
const red: Literal = "#c8372d"
const green: Literal = "#1f8a55"

pub view Dartboard() {
  <svg class="dartboard" viewBox="-50 -50 100 100" aria-hidden="true">
    <circle r="50" fill={black}/>
    <g transform="rotate(-99)">
      <Ring radius={22} width={40} even={black} odd={cream}/>
      <Ring radius={42} width={5} even={red} odd={green}/>
      <Ring radius={25} width={5} even={red} odd={green}/>
    </g>
    <circle r="7" fill={green}/>
    <circle r="3.5" fill={red}/>
  </svg>
}

// A dashed line over a solid one makes the twenty beds.
view Ring(radius: Int, width: Int, even: Literal, odd: Literal) {
  <g fill="none" stroke-width={width}>
    <circle r={radius} stroke={odd}/>
    <circle r={radius} stroke={even} pathLength="20" stroke-dasharray="1"/>
  </g>
}
