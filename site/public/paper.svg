<svg xmlns="http://www.w3.org/2000/svg" width="400" height="400">
  <filter id="grain" x="0" y="0" width="1" height="1">
    <feTurbulence type="fractalNoise" baseFrequency="0.35 0.7" numOctaves="3" stitchTiles="stitch"/>
    <feColorMatrix values="0 0 0 0 0.2  0 0 0 0 0.14  0 0 0 0 0.06  0.25 0 0 0 -0.09"/>
  </filter>
  <rect width="400" height="400" filter="url(#grain)"/>
</svg>
