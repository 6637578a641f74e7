<svg xmlns="http://www.w3.org/2000/svg" width="924" height="236" viewBox="0 0 924 236" font-family="Helvetica, Arial, Liberation Sans, sans-serif" font-size="13">
<rect width="924" height="236" fill="#ffffff"/>
<text x="32" y="42" text-anchor="start" font-size="19" font-weight="bold" fill="#1f2933">Old tree</text><text x="32" y="62" text-anchor="start" fill="#66727f">3 categories, 0 with no destination</text>
<text x="462" y="42" text-anchor="middle" font-size="19" font-weight="bold" fill="#1f2933">Where everything goes</text><text x="462" y="62" text-anchor="middle" fill="#66727f">1 crossing</text>
<text x="892" y="42" text-anchor="end" font-size="19" font-weight="bold" fill="#1f2933">New tree</text><text x="892" y="62" text-anchor="end" fill="#66727f">3 categories, 0 new</text>
<g id="legend">
<rect x="32" y="78" width="860" height="32" rx="6" fill="#f6f7f9"/>
<path d="M 116 94 h 26" fill="none" stroke="#b8c1cb" stroke-width="3"/><text x="150" y="98" fill="#1f2933">0 unchanged</text>
<path d="M 250 94 h 26" fill="none" stroke="#1670c9" stroke-width="3"/><text x="284" y="98" fill="#1f2933">1 rename</text>
<path d="M 364 94 h 26" fill="none" stroke="#dd7500" stroke-width="3"/><text x="398" y="98" fill="#1f2933">0 moves</text>
<path d="M 472 94 h 26" fill="none" stroke="#00936a" stroke-width="3"/><text x="506" y="98" fill="#1f2933">2 splits</text>
<path d="M 571 94 h 26" fill="none" stroke="#ad3fa8" stroke-width="3"/><text x="605" y="98" fill="#1f2933">2 merges</text>
<path d="M 684 94 h 26" fill="none" stroke="#00936a" stroke-width="3"/><path d="M 684 94 h 26" fill="none" stroke="#ad3fa8" stroke-width="3" stroke-dasharray="8"/><text x="718" y="98" fill="#1f2933">split and merge</text>
</g>
<g transform="translate(0 116)">
<g id="old">
<g><title>Shoes</title><path d="M 32 58 H 32 V 43 Q 32 36 39 36 H 48" fill="none" stroke="#b8c1cb"/><rect x="48" y="26" width="56" height="20" rx="6" fill="#e4e8ed" stroke="none"/><text x="76" y="40" text-anchor="middle" fill="#1f2933">Shoes</text></g>
<g><title>Shoes &gt; Men</title><path d="M 104 36 H 120 V 31 Q 120 24 127 24 H 157" fill="none" stroke="#b8c1cb"/><rect x="157" y="14" width="44" height="20" rx="6" fill="none" stroke="none"/><text x="192" y="28" text-anchor="end" fill="#1f2933">Men</text></g>
<g><title>Shoes &gt; Women</title><path d="M 104 36 H 120 V 41 Q 120 48 127 48 H 136" fill="none" stroke="#b8c1cb"/><rect x="136" y="38" width="65" height="20" rx="6" fill="none" stroke="none"/><text x="192" y="52" text-anchor="end" fill="#1f2933">Women</text></g>
<g><title>Gifts ❤️</title><path d="M 32 58 H 32 V 73 Q 32 80 39 80 H 135" fill="none" stroke="#b8c1cb"/><rect x="135" y="70" width="66" height="20" rx="6" fill="none" stroke="none"/><text x="192" y="84" text-anchor="end" fill="#1f2933">Gifts ❤️</text></g>
</g>
<g id="new">
<g><title>Shoes</title><path d="M 892 58 H 892 V 43 Q 892 36 885 36 H 876" fill="none" stroke="#b8c1cb"/><rect x="820" y="26" width="56" height="20" rx="6" fill="#e4e8ed" stroke="none"/><text x="848" y="40" text-anchor="middle" fill="#1f2933">Shoes</text></g>
<g><title>Shoes &gt; Boots &amp; Clogs</title><path d="M 820 36 H 804 V 31 Q 804 24 797 24 H 788" fill="none" stroke="#b8c1cb"/><rect x="685" y="14" width="103" height="20" rx="6" fill="none" stroke="none"/><text x="694" y="28" text-anchor="start" fill="#1f2933">Boots &amp; Clogs</text></g>
<g><title>Shoes &gt; Under &lt;$50</title><path d="M 820 36 H 804 V 41 Q 804 48 797 48 H 772" fill="none" stroke="#b8c1cb"/><rect x="685" y="38" width="87" height="20" rx="6" fill="none" stroke="none"/><text x="694" y="52" text-anchor="start" fill="#1f2933">Under &lt;$50</text></g>
<g><title>Gifts ❤</title><path d="M 892 58 H 892 V 73 Q 892 80 885 80 H 751" fill="none" stroke="#b8c1cb"/><rect x="685" y="70" width="66" height="20" rx="6" fill="none" stroke="none"/><text x="694" y="84" text-anchor="start" fill="#1f2933">Gifts ❤</text></g>
</g>
<g id="links">
<g><title>split and merge: Shoes &gt; Men → Shoes &gt; Boots &amp; Clogs</title><path d="M 209 24 C 443 24 443 24 677 24" fill="none" stroke="#00936a" stroke-width="2"/><path d="M 209 24 C 443 24 443 24 677 24" fill="none" stroke="#ad3fa8" stroke-width="2" stroke-dasharray="8"/><circle cx="209" cy="24" r="3" fill="#00936a"/><circle cx="677" cy="24" r="3" fill="#00936a"/></g>
<g><title>split and merge: Shoes &gt; Men → Shoes &gt; Under &lt;$50</title><path d="M 209 24 C 443 24 443 48 677 48" fill="none" stroke="#00936a" stroke-width="2"/><path d="M 209 24 C 443 24 443 48 677 48" fill="none" stroke="#ad3fa8" stroke-width="2" stroke-dasharray="8"/><circle cx="209" cy="24" r="3" fill="#00936a"/><circle cx="677" cy="48" r="3" fill="#00936a"/></g>
<g><title>split and merge: Shoes &gt; Women → Shoes &gt; Boots &amp; Clogs</title><path d="M 209 48 C 443 48 443 24 677 24" fill="none" stroke="#00936a" stroke-width="2"/><path d="M 209 48 C 443 48 443 24 677 24" fill="none" stroke="#ad3fa8" stroke-width="2" stroke-dasharray="8"/><circle cx="209" cy="48" r="3" fill="#00936a"/><circle cx="677" cy="24" r="3" fill="#00936a"/></g>
<g><title>split and merge: Shoes &gt; Women → Shoes &gt; Under &lt;$50</title><path d="M 209 48 C 443 48 443 48 677 48" fill="none" stroke="#00936a" stroke-width="2"/><path d="M 209 48 C 443 48 443 48 677 48" fill="none" stroke="#ad3fa8" stroke-width="2" stroke-dasharray="8"/><circle cx="209" cy="48" r="3" fill="#00936a"/><circle cx="677" cy="48" r="3" fill="#00936a"/></g>
<g><title>rename: Gifts ❤️ → Gifts ❤</title><path d="M 209 80 C 443 80 443 80 677 80" fill="none" stroke="#1670c9" stroke-width="2"/><circle cx="209" cy="80" r="3" fill="#1670c9"/><circle cx="677" cy="80" r="3" fill="#1670c9"/></g>
</g>
</g>
</svg>
