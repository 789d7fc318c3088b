<svg xmlns="http://www.w3.org/2000/svg" viewBox="-50 -50 100 100" fill="#2f2a2b">
  <rect x="-50" y="-50" width="100" height="100" rx="22" fill="#8fcbec"/>
  <ellipse cy="-18" rx="47" ry="10"/>
  <ellipse rx="32" ry="35" fill="#fffdf7"/>
  <ellipse cy="21" rx="29" ry="18" fill="#f4a9ad"/>
  <circle cx="-13" cy="-8" r="5"/>
  <circle cx="13" cy="-8" r="5"/>
</svg>
