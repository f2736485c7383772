<svg xmlns="http://www.w3.org/2000/svg" viewBox="-16 -16 32 32">
  <ellipse rx="6.5" ry="15" fill="#d0303e" transform="translate(-6.5) rotate(-22)"/>
  <ellipse rx="6.5" ry="15" fill="#e85a62" transform="translate(6.5) rotate(22)"/>
</svg>
