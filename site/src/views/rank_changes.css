.link { display: block; color: inherit; text-decoration-color: var(--input) }

/* The names stay put while the other columns slide behind them, so they must leave those room. */
.name {
  display: -webkit-box; -webkit-box-orient: vertical; -webkit-line-clamp: 4; overflow: hidden;
  width: max-content; max-width: min(16rem, 35vw);
  white-space: normal; overflow-wrap: anywhere; text-align: start;
}
