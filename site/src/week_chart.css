figure { margin: 0 0 1.5rem }
figcaption { justify-content: center; margin-top: 0.75rem; --gap: 0.25rem 1.25rem }

.weeks { display: flex; gap: 0.75rem; margin: 0; padding: 0; list-style: none }
.weeks > li { flex: 1; min-width: 0; text-align: center; white-space: nowrap }
.weeks small { color: var(--muted-foreground) }

.plot { display: flex; align-items: end; height: 10rem; margin-top: 1.5rem; border-bottom: 1px solid var(--border) }
.bar { position: relative; display: flex; flex: 1; flex-direction: column-reverse; gap: 2px }
.part { border-radius: 3px; background: var(--drummer) }
.total { position: absolute; inset: auto 0 100%; font-size: 0.8rem; font-weight: 600 }

/* A narrow screen has room for the last six weeks. */
@media (max-width: 56rem) {
  .weeks { gap: 0.4rem }
  .weeks > li:nth-child(-n + 6) { display: none }
  .total { font-size: 0.72rem }
}
