<svg xmlns="http://www.w3.org/2000/svg" viewBox="-12 -12 24 24">
  <path d="M-7-3h14q1 10-7 14q-8-4-7-14" fill="#c9852f"/>
  <path d="M-9-1q0-8 8-8l1-3h2l-1 3q8 0 8 8z" fill="#6e4c2b"/>
</svg>
