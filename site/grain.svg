<svg xmlns="http://www.w3.org/2000/svg" width="300" height="300">
  <filter id="grain" x="0" y="0" width="1" height="1">
    <feTurbulence type="fractalNoise" baseFrequency="0.8 0.5" numOctaves="3" stitchTiles="stitch"/>
    <feColorMatrix values="0 0 0 0 0.3  0 0 0 0 0.18  0 0 0 0 0.08  0.3 0 0 0 -0.1"/>
  </filter>
  <rect width="300" height="300" filter="url(#grain)"/>
</svg>
