<svg xmlns="http://www.w3.org/2000/svg" viewBox="-20 -20 40 40" fill="#fb8ab4">
  <circle cy="-11" r="8.6"/>
  <circle cx="10.5" cy="-3.4" r="8.6"/>
  <circle cx="6.5" cy="8.9" r="8.6"/>
  <circle cx="-6.5" cy="8.9" r="8.6"/>
  <circle cx="-10.5" cy="-3.4" r="8.6"/>
  <circle r="5" fill="#c2356f"/>
</svg>
