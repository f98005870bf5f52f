<svg xmlns="http://www.w3.org/2000/svg" viewBox="-16 -16 32 32" stroke="#2a2320">
  <circle r="14.5" fill="#e9b949" stroke-width="3"/>
  <path d="M-14,0H14M0,-14V14M-10,-10L10,10M-10,10L10,-10" stroke-width="2"/>
  <circle r="3.5" fill="#2a2320"/>
</svg>
