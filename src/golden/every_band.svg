<svg xmlns="http://www.w3.org/2000/svg" width="948" height="540" viewBox="0 0 948 540" font-family="Helvetica, Arial, Liberation Sans, sans-serif" font-size="13">
<rect width="948" height="540" fill="#ffffff"/>
<text x="32" y="42" text-anchor="start" font-size="19" font-weight="bold" fill="#1f2933">Old tree</text><text x="32" y="62" text-anchor="start" fill="#66727f">2 of 13 categories, 10 with no destination (10 listed below)</text>
<text x="474" y="42" text-anchor="middle" font-size="19" font-weight="bold" fill="#1f2933">Where everything goes</text><text x="474" y="62" text-anchor="middle" fill="#66727f">0 crossings, down from 1</text>
<text x="916" y="42" text-anchor="end" font-size="19" font-weight="bold" fill="#1f2933">New tree</text><text x="916" y="62" text-anchor="end" fill="#66727f">2 of 3 categories, 0 new</text>
<g id="legend">
<rect x="32" y="78" width="884" height="32" rx="6" fill="#f6f7f9"/>
<path d="M 205 94 h 26" fill="none" stroke="#b8c1cb" stroke-width="3"/><text x="239" y="98" fill="#1f2933">0 unchanged</text>
<path d="M 339 94 h 26" fill="none" stroke="#1670c9" stroke-width="3"/><text x="373" y="98" fill="#1f2933">1 rename</text>
<path d="M 453 94 h 26" fill="none" stroke="#dd7500" stroke-width="3"/><text x="487" y="98" fill="#1f2933">1 move</text>
<path d="M 555 94 h 26" fill="none" stroke="#00936a" stroke-width="3"/><text x="589" y="98" fill="#1f2933">0 splits</text>
<path d="M 654 94 h 26" fill="none" stroke="#ad3fa8" stroke-width="3"/><text x="688" y="98" fill="#1f2933">0 merges</text>
</g>
<g id="changed">
<text x="32" y="136" font-weight="bold" fill="#1f2933">Changed links only</text>
</g>
<g id="only">
<text x="32" y="164" font-weight="bold" fill="#1f2933">Showing only</text>
<text x="32" y="184" fill="#1f2933">Home</text>
</g>
<g transform="translate(0 204)">
<g id="old">
<g><title>Home</title><path d="M 32 40 H 32 V 40 Q 32 40 39 40 H 48" fill="none" stroke="#b8c1cb"/><rect x="48" y="30" width="135" height="20" rx="6" fill="#e4e8ed" stroke="none"/><text x="115" y="44" text-anchor="middle" fill="#1f2933">Home<tspan dx="7" font-style="italic" fill-opacity="0.8">2 of 3 shown</tspan></text></g>
<g><title>Home &gt; Lamps</title><path d="M 183 40 H 199 V 31 Q 199 24 206 24 H 215" fill="none" stroke="#b8c1cb"/><rect x="215" y="14" width="60" height="20" rx="6" fill="none" stroke="none"/><text x="266" y="28" text-anchor="end" fill="#1f2933">Lamps</text></g>
<g><title>Home &gt; Mugs</title><path d="M 183 40 H 199 V 49 Q 199 56 206 56 H 224" fill="none" stroke="#b8c1cb"/><rect x="224" y="46" width="51" height="20" rx="6" fill="none" stroke="none"/><text x="266" y="60" text-anchor="end" fill="#1f2933">Mugs</text></g>
</g>
<g id="new">
<g><title>Home</title><path d="M 916 40 H 916 V 31 Q 916 24 909 24 H 900" fill="none" stroke="#b8c1cb"/><rect x="765" y="14" width="135" height="20" rx="6" fill="#e4e8ed" stroke="none"/><text x="832" y="28" text-anchor="middle" fill="#1f2933">Home<tspan dx="7" font-style="italic" fill-opacity="0.8">1 of 2 shown</tspan></text></g>
<g><title>Home &gt; Lighting</title><path d="M 765 24 H 749 V 24 Q 749 24 742 24 H 733" fill="none" stroke="#b8c1cb"/><rect x="667" y="14" width="66" height="20" rx="6" fill="none" stroke="none"/><text x="676" y="28" text-anchor="start" fill="#1f2933">Lighting</text></g>
<g><title>Kitchen</title><path d="M 916 40 H 916 V 49 Q 916 56 909 56 H 900" fill="none" stroke="#b8c1cb"/><rect x="837" y="46" width="63" height="20" rx="6" fill="#e4e8ed" stroke="none"/><text x="868" y="60" text-anchor="middle" fill="#1f2933">Kitchen</text></g>
<g><title>Kitchen &gt; Mugs</title><path d="M 837 56 H 749 V 56 Q 749 56 742 56 H 718" fill="none" stroke="#b8c1cb"/><rect x="667" y="46" width="51" height="20" rx="6" fill="none" stroke="none"/><text x="676" y="60" text-anchor="start" fill="#1f2933">Mugs</text></g>
</g>
<g id="links">
<g><title>move: Home &gt; Mugs → Kitchen &gt; Mugs</title><path d="M 283 56 C 471 56 471 56 659 56" fill="none" stroke="#dd7500" stroke-width="2"/><circle cx="283" cy="56" r="3" fill="#dd7500"/><circle cx="659" cy="56" r="3" fill="#dd7500"/></g>
<g><title>rename: Home &gt; Lamps → Home &gt; Lighting</title><path d="M 283 24 C 471 24 471 24 659 24" fill="none" stroke="#1670c9" stroke-width="2"/><circle cx="283" cy="24" r="3" fill="#1670c9"/><circle cx="659" cy="24" r="3" fill="#1670c9"/></g>
</g>
</g>
<g id="elsewhere">
<text x="32" y="304" font-weight="bold" fill="#c42b2b">No destination</text>
<text x="32" y="324" fill="#c42b2b">Office &gt; Fax</text>
<text x="32" y="344" fill="#c42b2b">Office &gt; Telex</text>
<text x="32" y="364" fill="#c42b2b">Office &gt; Pagers</text>
<text x="32" y="384" fill="#c42b2b">Office &gt; Slides</text>
<text x="32" y="404" fill="#c42b2b">Office &gt; Tapes</text>
<text x="32" y="424" fill="#c42b2b">Office &gt; Disks</text>
<text x="32" y="444" fill="#c42b2b">Office &gt; Ribbons</text>
<text x="32" y="464" fill="#c42b2b">Office &gt; Toner</text>
<text x="32" y="484" fill="#c42b2b">Office &gt; Stencils</text>
<text x="32" y="504" fill="#c42b2b">Office &gt; Carbons</text>
</g>
</svg>
