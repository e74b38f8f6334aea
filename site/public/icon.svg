<svg xmlns="http://www.w3.org/2000/svg" viewBox="-40 -76 80 80" stroke="#3d2b2e" stroke-width="3" stroke-linejoin="round">
  <path fill="#ee8aa2" d="M31-44Q38-60 29-69Q16-69 8-58ZM-31-44Q-38-60-29-69Q-16-69-8-58Z"/>
  <ellipse fill="#f9b4c2" cy="-33" rx="35" ry="29"/>
  <ellipse fill="#ee8aa2" cy="-25" rx="14" ry="10"/>
  <path stroke-width="5" stroke-linecap="round" d="M-5-26v2M5-26v2"/>
  <path stroke-width="9" stroke-linecap="round" d="M-16-42h0M16-42h0"/>
</svg>
