.token { color: #221c26; font-size: 18px; pointer-events: none; }
.secret { fill: #cbbcff; }
.recipe { fill: var(--gold); }
.apology, .proposal { fill: #ffa9a9; }

.news-name { white-space: nowrap; }
.inline-token { display: inline-block; width: 1.25em; margin-right: 0.2em; vertical-align: -0.3em; }
