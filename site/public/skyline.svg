<svg xmlns="http://www.w3.org/2000/svg" viewBox="0 0 1200 120" fill="#8b7f9e">
  <!-- The cathedral, Great St. Martin and the television tower. -->
  <path opacity=".3" d="M290 120V58l3-10 2 6 11-52 11 52 2-6 3 10v14l5-10 5 10V58l3-10 2 6 11-52 11 52 2-6 3 10v20h26l4-26 4 26h30l10 16v26zM560 120V62l4-14 4 14 12-36 12 36 4-14 4 14v58zM1098 120l2-70-9-4v-6l10-3 1-30 1 30 10 3v6l-9 4 2 70z"/>
  <!-- The old town's gables. -->
  <g opacity=".18">
    <path id="gables" d="M0 120V86l15-20 15 20v-8l14-22 14 22v14h26V80l16-18 16 18v8l13-17 13 17v-6h7v-8h7v-8h8v8h7v8h7v10l14-18 14 18v28z"/>
    <use href="#gables" x="206"/>
    <use href="#gables" x="440"/>
    <use href="#gables" x="994"/>
  </g>
  <!-- The Hohenzollern Bridge. -->
  <path opacity=".3" fill="none" stroke="#8b7f9e" stroke-width="3" d="M646 108h348M650 108q50-64 100 0 70-90 140 0 50-64 100 0M675 84v24M700 76v32M725 84v24M750 108v12M785 74v34M820 63v45M855 74v34M890 108v12M915 84v24M940 76v32M965 84v24"/>
</svg>
