<svg xmlns="http://www.w3.org/2000/svg" width="924" height="228" viewBox="0 0 924 228" font-family="Helvetica, Arial, Liberation Sans, sans-serif" font-size="13">
<rect width="924" height="228" fill="#ffffff"/>
<text x="32" y="42" text-anchor="start" font-size="19" font-weight="bold" fill="#1f2933">Old tree</text><text x="32" y="62" text-anchor="start" fill="#66727f">3 categories, 1 with no destination</text>
<text x="462" y="42" text-anchor="middle" font-size="19" font-weight="bold" fill="#1f2933">Where everything goes</text><text x="462" y="62" text-anchor="middle" fill="#66727f">0 crossings</text>
<text x="892" y="42" text-anchor="end" font-size="19" font-weight="bold" fill="#1f2933">New tree</text><text x="892" y="62" text-anchor="end" fill="#66727f">3 categories, 1 new</text>
<g id="legend">
<rect x="32" y="78" width="860" height="32" rx="6" fill="#f6f7f9"/>
<path d="M 186 94 h 26" fill="none" stroke="#b8c1cb" stroke-width="3"/><text x="220" y="98" fill="#1f2933">2 unchanged</text>
<path d="M 320 94 h 26" fill="none" stroke="#1670c9" stroke-width="3"/><text x="354" y="98" fill="#1f2933">0 renames</text>
<path d="M 441 94 h 26" fill="none" stroke="#dd7500" stroke-width="3"/><text x="475" y="98" fill="#1f2933">0 moves</text>
<path d="M 549 94 h 26" fill="none" stroke="#00936a" stroke-width="3"/><text x="583" y="98" fill="#1f2933">0 splits</text>
<path d="M 648 94 h 26" fill="none" stroke="#ad3fa8" stroke-width="3"/><text x="682" y="98" fill="#1f2933">0 merges</text>
</g>
<g transform="translate(0 116)">
<g id="old">
<g><title>Home</title><path d="M 32 60 H 32 V 55 Q 32 48 39 48 H 71" fill="none" stroke="#b8c1cb"/><rect x="71" y="38" width="107" height="20" rx="6" fill="#f6f7f9" stroke="#b8c1cb"/><text x="124" y="52" text-anchor="middle" fill="#66727f">Home<tspan dx="7" font-style="italic" fill-opacity="0.8">2 inside</tspan></text></g>
<g><title>Fax</title><path d="M 32 60 H 32 V 65 Q 32 72 39 72 H 48" fill="none" stroke="#b8c1cb"/><rect x="48" y="62" width="130" height="20" rx="6" fill="#fde7e7" stroke="#c42b2b"/><text x="113" y="76" text-anchor="middle" fill="#c42b2b">Fax<tspan dx="7" font-style="italic" fill-opacity="0.8">no destination</tspan></text></g>
</g>
<g id="new">
<g><title>Fax</title><path d="M 892 36 H 892 V 31 Q 892 24 885 24 H 841" fill="none" stroke="#b8c1cb"/><rect x="769" y="14" width="72" height="20" rx="6" fill="none" stroke="#1f2933"/><text x="805" y="28" text-anchor="middle" fill="#1f2933">Fax<tspan dx="7" font-style="italic" fill-opacity="0.8">new</tspan></text></g>
<g><title>Home</title><path d="M 892 36 H 892 V 41 Q 892 48 885 48 H 876" fill="none" stroke="#b8c1cb"/><rect x="769" y="38" width="107" height="20" rx="6" fill="#f6f7f9" stroke="#b8c1cb"/><text x="822" y="52" text-anchor="middle" fill="#66727f">Home<tspan dx="7" font-style="italic" fill-opacity="0.8">2 inside</tspan></text></g>
</g>
<g id="links">
<g><title>unchanged: Home → Home</title><path d="M 186 48 C 473 48 473 48 761 48" fill="none" stroke="#b8c1cb" stroke-width="6"/><circle cx="186" cy="48" r="5" fill="#b8c1cb"/><circle cx="761" cy="48" r="5" fill="#b8c1cb"/></g>
</g>
</g>
</svg>
