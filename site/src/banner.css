.banner { position: relative; display: grid; min-height: 15rem; border-radius: 0.9rem; background: linear-gradient(#0d3a54, #1a6488); color: #fff; overflow: hidden }
.words { z-index: 1; padding: 1.75rem 2rem 3.75rem }
.words :global(h1) { margin: 0.25rem 0 0; color: inherit; font-size: clamp(1.9rem, 5vw, 2.6rem); line-height: 1.1; overflow-wrap: anywhere }
svg { position: absolute; inset: auto 0 0; width: 100%; height: 15rem }
.far { fill: #2b7297 }
.snow { fill: #cfe4ee }
.near { fill: #124a66 }
.water { fill: #0a3047 }
.wake, .mast { fill: none; stroke: #4b8bad; stroke-width: 2; stroke-linecap: round }
.mast { stroke: #f4efe4 }
.cabin { fill: #f4efe4 }
.hull { fill: #c8452f }

/* On a narrow screen, the words go above the picture. */
@media (max-width: 60rem) {
  .words { padding: 1.25rem 1.25rem 7.5rem }
  svg { height: 8rem }
}

@media print {
  .banner { min-height: 0; background: none; color: inherit }
  .words { padding: 0 }
  svg { display: none }
}
