<svg xmlns="http://www.w3.org/2000/svg" viewBox="0 0 1440 280">
  <circle cx="1320" cy="170" r="70" fill="#f4a261" opacity=".6"/>
  <path d="M980 205q150-85 340 0z" fill="#e3c68f"/>
  <g fill="none" stroke="#8a6440" stroke-width="7" stroke-linecap="round">
    <path d="M1150 168q-4-60 22-108"/>
    <path d="M1120 168q-2-40-26-68"/>
  </g>
  <path id="fronds" fill="#2f8f6b" d="M1172 60q-40-30-76 6 40-12 76-6-44 2-54 46 22-32 54-46 34 12 44 52 6-46-44-52 40-4 74 20-24-44-74-20 18-26 50-32-40-14-50 32-8-44-48-40 32 14 48 40z"/>
  <use href="#fronds" transform="translate(273.600 58) scale(.7)"/>
  <path d="M820 168V96l-48 72zM827 168v-56l34 56z" fill="#e76f51"/>
  <path d="M765 174h104l-18 24h-68z" fill="#8a6440"/>
</svg>
