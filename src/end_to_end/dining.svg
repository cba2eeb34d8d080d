<svg xmlns="http://www.w3.org/2000/svg" viewBox="-111 -1111 2222 1333" font-family="sans-serif" text-anchor="middle"><path d="M-111 -1111h2222v1333h-2222z" fill="#fff"/>
<path d="M0 -1000h1500v1000h-1500zM1500 -1000h500v800h-500z" fill="#222"/>
<path d="M5 -205h1490v200h-1490zM5 -995h1495v790h-1495zM1500 -995h495v790h-495z" fill="#8b867c"/>
<path d="M256 -505h600v300h-600zM859 -505h600v300h-600zM557 -808h600v300h-600zM1160 -808h600v300h-600z" fill="#f1ece1"/>
<path d="M5 -202h549v197h-549z" fill="#cfe0ee"/>
<path d="M557 -202h600v197h-600z" fill="#cfe0ee"/>
<path d="M1160 -202h335v197h-335z" fill="#cfe0ee"/>
<path d="M5 -995h248v184h-248z" fill="#c5e5c0"/>
<path d="M5 -505h248v300h-248z" fill="#cfe0ee"/>
<path d="M1763 -808h232v300h-232z" fill="#c5e5c0"/>
<path d="M5 -808h549v300h-549z" fill="#cfe0ee"/>
<path d="M256 -995h600v184h-600z" fill="#cfe0ee"/>
<path d="M859 -995h600v184h-600z" fill="#cfe0ee"/>
<path d="M1462 -505h533v300h-533z" fill="#cfe0ee"/>
<path d="M1462 -995h533v184h-533z" fill="#cfe0ee"/>
<clipPath id="field"><path d="M5 -205h1490v200h-1490zM5 -995h1495v790h-1495zM1500 -995h495v790h-495z"/></clipPath>
<path d="M256 -505h600v300h-600zM859 -505h600v300h-600zM557 -808h600v300h-600zM1160 -808h600v300h-600zM-46 -202h600v300h-600zM557 -202h600v300h-600zM1160 -202h600v300h-600zM-347 -505h600v300h-600zM1462 -505h600v300h-600zM-46 -808h600v300h-600zM-347 -1111h600v300h-600zM256 -1111h600v300h-600zM859 -1111h600v300h-600zM1462 -1111h600v300h-600zM1763 -808h600v300h-600z" clip-path="url(#field)" fill="none" stroke="#8b867c" stroke-width=".6" vector-effect="non-scaling-stroke"/><text x="750" y="-500" dy=".35em" font-size="37" fill="#6b4a1b">dining</text>
<text x="1750" y="-600" dy=".35em" font-size="37" fill="#6b4a1b">nook</text>
<path d="M1160 -808h600v300h-600z" fill="#1546d244"/>
<path d="M-37 -508H2037M1160 -1037V37" stroke="#1546d2" stroke-width="5"/><text x="-74" y="-508" dy=".35em" font-size="55" fill="#1546d2">A</text>
<text x="1160" y="-1074" dy=".35em" font-size="55" fill="#1546d2">B</text>
<text x="279" y="-103" dy=".35em" font-size="37" fill="#111">1</text>
<text x="857" y="-103" dy=".35em" font-size="37" fill="#111">2</text>
<text x="1327" y="-103" dy=".35em" font-size="37" fill="#111">3</text>
<text x="129" y="-903" dy=".35em" font-size="37" fill="#111">4</text>
<text x="129" y="-355" dy=".35em" font-size="37" fill="#111">5</text>
<text x="1879" y="-658" dy=".35em" font-size="37" fill="#111">6</text>
<text x="279" y="-658" dy=".35em" font-size="37" fill="#111">7</text>
<text x="556" y="-903" dy=".35em" font-size="37" fill="#111">8</text>
<text x="1159" y="-903" dy=".35em" font-size="37" fill="#111">9</text>
<text x="1728" y="-355" dy=".35em" font-size="37" fill="#111">10</text>
<text x="1728" y="-903" dy=".35em" font-size="37" fill="#111">11</text>
<path d="M0 74h370v74h-370z" fill="#f1ece1"/>
<text x="185" y="111" dy=".35em" font-size="37" fill="#111">whole</text>
<path d="M370 74h370v74h-370z" fill="#cfe0ee"/>
<text x="555" y="111" dy=".35em" font-size="37" fill="#111">from a new tile</text>
<path d="M740 74h370v74h-370z" fill="#c5e5c0"/>
<text x="925" y="111" dy=".35em" font-size="37" fill="#111">from an offcut</text>
<path d="M1110 74h370v74h-370z" fill="#f5a48f"/>
<text x="1295" y="111" dy=".35em" font-size="37" fill="#111">sliver</text>
</svg>
