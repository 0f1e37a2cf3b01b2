<svg xmlns="http://www.w3.org/2000/svg" viewBox="0 0 32 32">
  <linearGradient id="fill" x2="0" y2="1">
    <stop offset="0.4" stop-color="#fbd5da"/>
    <stop offset="0.4" stop-color="#e0344b"/>
  </linearGradient>
  <path d="M16 8C13 1 2 2 2 11c0 7 8 12 14 18 6-6 14-11 14-18C30 2 19 1 16 8Z" fill="url(#fill)" stroke="#c2334d" stroke-width="2"/>
</svg>
