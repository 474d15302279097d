.figure { display: block; flex: none; width: var(--figure-size, 2.5rem); }

.costume-0 { --costume: #d6283b; }
.costume-1 { --costume: #8a4fc4; }
.costume-2 { --costume: #e8632a; }
.costume-3 { --costume: #1f9a6a; }
.costume-4 { --costume: #2f74d0; }

.costume { fill: var(--costume); }
.skin { fill: #f3c29b; }
.gold { fill: #f0b323; }
.red { fill: #d6283b; }
.vest { fill: #f7d917; }
.ink { fill: var(--figure-ink); }
.white { fill: #fff; stroke: #0003; stroke-width: 0.6; }
.drum { fill: #fff; stroke: #d6283b; stroke-width: 2.5; }
.wheel { fill: #f0b323; stroke: var(--figure-ink); stroke-width: 3.5; }
.line { fill: none; stroke: #33272b; stroke-width: 1.6; stroke-linecap: round; }
.legs { stroke: var(--figure-ink); stroke-width: 3; stroke-linecap: round; }
