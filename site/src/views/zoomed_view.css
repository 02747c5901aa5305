.zoomed-view { position: relative }
.phone { height: calc(max(304px, 46vw - 12px) + 3rem) }

/* The buttons get a strip of their own, below the picture. */
@media (max-width: 60rem) {
  .zoomed-view :global(.zoomable) { box-sizing: border-box; padding-bottom: 3rem }
}

small { position: absolute; inset: auto auto 0.9rem 1rem }
