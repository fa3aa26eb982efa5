@import "stet/look";

@palette { color: #1b5e8c; gray: cool }

/* The frame */
.me { display: flex; align-items: center; gap: 0.6rem; min-width: 0; color: inherit; text-decoration: none; line-height: 1.25 }
.me small { display: block }
.settings { max-width: 32rem }

/* Small pieces */
.figure { font-variant-numeric: tabular-nums; white-space: nowrap }
.negative { color: var(--destructive) }
.under { display: block; color: var(--muted-foreground); font-weight: normal; white-space: normal }
.mode { display: inline-flex; margin-inline-end: 0.45em; vertical-align: -0.15em; color: var(--muted-foreground) }
.facts { display: flex; flex-wrap: wrap; gap: 0.2rem 1.25rem; max-width: none }
.pairs { display: grid; grid-template-columns: repeat(auto-fit, minmax(11rem, 1fr)); gap: 1rem; align-items: start }

/* Signing in */
.doorway { min-height: 100dvh; align-content: center }
.sign-in h1 { display: flex; align-items: center; gap: 0.5rem; color: var(--primary-text) }
.sign-in { width: 100%; max-width: 24rem; margin-inline: auto }
.signed-out { visibility: hidden }
.sign-in-again { width: 26rem; border: 0; background: none; box-shadow: none }
.sign-in-again[open] { display: grid; gap: 1rem }
.sign-in-again > .row { order: -1 }
.sign-in-again::backdrop { background: var(--background) }
