@import "stet/look";

@palette { color: #1b5e8c; gray: cool }

/* The frame */
.me {
  display: flex;
  align-items: center;
  gap: 0.6rem;
  min-width: 0;
  color: inherit;
  text-decoration: none;
  line-height: 1.25;
}
.me small { display: block }
.alert { max-width: none; overflow-wrap: anywhere }
.vacancy { flex-wrap: wrap; align-items: center; justify-content: space-between }
.settings { max-width: 32rem }

/* Small pieces */
.figure { font-variant-numeric: tabular-nums; white-space: nowrap }
.negative { color: var(--destructive) }
.row-link, .list a { font-weight: 600 }
.under { display: block; color: var(--muted-foreground); font-weight: normal; white-space: normal }
.mode {
  display: inline-flex;
  margin-inline-end: 0.45em;
  vertical-align: -0.15em;
  color: var(--muted-foreground);
}
.row > h1 { overflow-wrap: anywhere }
.facts { display: flex; flex-wrap: wrap; gap: 0.2rem 1.25rem; max-width: none }
.pairs {
  display: grid;
  grid-template-columns: repeat(auto-fit, minmax(11rem, 1fr));
  gap: 1rem;
  align-items: start;
}

/* A shipment */
.office-forwarder { --office: var(--primary-text) }
.office-partner { --office: light-dark(#c2601a, #f0a060) }
.halves { display: grid; grid-template-columns: repeat(2, minmax(0, 1fr)); gap: 2rem 1.5rem }
.halves:where(:has(> :only-child)) { grid-template-columns: minmax(50%, max-content) }
.halves > section { align-content: start }
.verdict {
  display: flex;
  flex-wrap: wrap;
  align-items: center;
  justify-content: space-between;
  gap: 0.25rem 1.5rem;
  padding: 1.1rem 1.4rem;
  border-radius: calc(var(--radius) * 1.5);
  background: #12344d;
  color: #cfe2f0;
}
.verdict strong { font-size: 1.4rem; font-weight: 600; color: #fff }
.verdict small { display: block }
.verdict :is(small, a) { color: inherit }
.side-card { display: flex; flex-direction: column; border-top: 3px solid var(--office) }
.side-buttons { margin-top: auto }
.sums { display: flex; flex-wrap: wrap; gap: 0.75rem; margin: 0 }
.sums > div { display: block; flex: auto }
.sums dt { color: var(--muted-foreground); font-size: 0.85em }
.sums dd { margin: 0; font-size: 1.15em; font-weight: 600; font-variant-numeric: tabular-nums }
.worksheet { width: 100% }
.worksheet td { white-space: nowrap }
.worksheet tbody th {
  font-size: inherit;
  font-weight: inherit;
  color: inherit;
  white-space: normal;
}
.worksheet .together { color: var(--muted-foreground) }
.worksheet .subtotal { font-weight: 600; background: var(--muted) }
.worksheet .total { font-weight: 700; background: var(--selected) }
.worksheet :is(th, td) { padding-inline: 0.5rem }

/* A quote, a requote, an overrun, a proposal or a rename */
.notice {
  margin-top: 1rem;
  display: flex;
  flex-wrap: wrap;
  align-items: center;
  gap: 0.75rem 1.5rem;
  padding: 1rem 1.4rem;
  border: 0;
  border-radius: calc(var(--radius) * 1.5);
  background: var(--warning-soft);
}
.notice.shared, .notice.complete { background: var(--success-soft) }
.notice > :first-child { flex: 1 1 20rem; min-width: 0 }
.notice > * { margin-block: 0 }
.notice button { max-width: 100%; padding-block: 0.25rem; white-space: normal }
.notice p { margin-top: 0.3rem; margin-bottom: 0 }
.notice .reason { font-weight: 500; overflow-wrap: anywhere }
.comparison { max-width: 34rem; margin-block: 0.6rem; border-radius: var(--radius); background: var(--background) }
.comparison .changed { font-weight: 600 }

/* A shipment's history */
.activity form > div { flex: 1 }
.activity input { width: 100% }
.timeline { margin: 0; padding: 0; list-style: none }
.timeline li {
  position: relative;
  display: grid;
  grid-template-columns: 1fr auto;
  gap: 0.15rem 1rem;
  margin: 0;
  margin-inline-start: 0.3rem;
  padding-block: 0 0.9rem;
  padding-inline-start: 1.1rem;
  border-inline-start: 1px solid var(--border);
  overflow-wrap: anywhere;
}
.timeline li:last-child { border-color: transparent }
.timeline li::before {
  content: "";
  position: absolute;
  inset-inline-start: -5px;
  top: 0.4em;
  width: 9px;
  height: 9px;
  border-radius: 50%;
  background: var(--office);
}
.timeline time { color: var(--muted-foreground); font-size: 0.85em }
.timeline p {
  grid-column: 1 / -1;
  margin: 0;
  color: var(--muted-foreground);
  white-space: pre-line;
}

/* Entering figures */
.figures-dialog { width: 42rem }
.figures-dialog .pairs { max-width: 16rem }
.figures-dialog [inputmode=decimal] { text-align: end }
.charge-rows { display: grid; gap: 0.5rem }
.charge-rows > button { justify-self: start }
.charge-row {
  display: grid;
  grid-template-columns: 1fr 8rem 8rem 2.25rem;
  gap: 0.5rem;
  align-items: start;
}
.charge-row input { width: 100% }
.charge-headings { font-weight: 500 }
.charge-headings > :not(:first-child) { text-align: end }
.charge-caption { display: none }
.old-quote { display: block; padding-block: 0.45rem; text-align: end }
.preview { padding: 0.75rem 1rem; border-radius: var(--radius); background: var(--muted) }

/* The overview */
.balance { gap: 1rem 2rem; padding-block: 1.5rem }
.balance .sums { column-gap: 2rem }
.balance dt { color: inherit }
.balance dd { color: #fff }
.questions { display: grid; flex: none; gap: 0.25rem; justify-items: end }
.months { margin-top: 1rem }
.month-bars { display: grid; grid-template-columns: auto minmax(0, 1fr) auto auto; column-gap: 1.25rem }
.month { display: grid; grid-column: 1 / -1; grid-template-columns: subgrid; align-items: center }
.month > :is(.figure, .badge) { justify-self: end }
.bars {
  display: grid;
  grid-template-columns: 1fr 1fr;
  column-gap: 1px;
  align-items: center;
  min-height: 2.4rem;
  background: linear-gradient(var(--input), var(--input)) center / 1px 100% no-repeat;
}
.bar { grid-column: 2; height: 1.1rem; border-radius: 0 4px 4px 0; background: var(--office) }
.bar.we-pay { grid-column: 1; justify-self: end; border-radius: 4px 0 0 4px }
.legend {
  grid-column: 2;
  justify-content: center;
  column-gap: 1.5rem;
  min-height: 1.5rem;
  color: var(--muted-foreground);
  font-size: 0.85em;
}
.legend > :first-child { text-align: end }

/* A statement */
.lines { margin-bottom: 2rem }

/* A long list's columns otherwise have fixed widths, and cut off what doesn't fit. */
.lines table { table-layout: auto; min-width: 0 }
.lines .wrap { overflow-wrap: anywhere }
.list .remark { color: inherit; white-space: normal }

@media screen {
  .lines { max-height: 70vh }
  .worksheet-frame { overflow-x: auto }
  .printed-for { display: none }
}

/* Up to this width each row is a card, whose labels are drawn in that padding. */
@media screen and (width > 48rem) {
  .lines .numeric { padding-inline-start: 0 }
}

@media print {
  main > header button { display: none }

  /* The frame has the office's present name, so a closed statement says for itself who "you" is. */
  .shell:has(.printed-for) .me small { display: none }

  /* Paper can't scroll, so the lines shrink until six of their longest amount fit across it. */
  .lines { zoom: min(0.8, 17 / (var(--amount-length) + 8)) }
  .worksheet thead { overflow-wrap: anywhere }
  .verdict { padding-inline: 0; background: none }
  .verdict, .verdict strong { color: inherit }

  /* In the other tables, a long name breaks before it can push the amounts off the sheet. */
  .data-table:not(.lines) td:not(.numeric) { max-width: 12rem; overflow-wrap: break-word }
  .data-table:not(.lines) .badge {
    display: inline-block;
    width: max-content;
    max-width: 11rem;
    white-space: normal;
  }
}

@media (max-width: 68rem) {
  .halves { grid-template-columns: minmax(0, 1fr) }
}

@media (max-width: 40rem) {
  .month-bars { display: block }
  .month { display: flex; flex-wrap: wrap; gap: 0 0.75rem; margin-top: 0.4rem }
  .month > a { flex: auto }
  .month .bars { order: 1; width: 100% }
  .charge-row { grid-template-columns: 1fr 1fr; margin-bottom: 0.75rem }
  .charge-row > :first-child { grid-area: 1 / 1 / 2 / 3; margin-inline-end: 2.75rem }
  .charge-row > button { grid-area: 1 / 2; justify-self: end }
  .charge-headings { display: none }
  .charge-caption { display: block; margin-bottom: 0.15rem; font-weight: 500; text-align: end }
}

/* Signing in */
.doorway { max-width: 30rem; margin-inline: auto; padding: 14vh 1rem 2rem }
.sign-in h1 { display: flex; align-items: center; gap: 0.5rem; color: var(--primary-text) }
.sign-in { width: 100%; max-width: 24rem; margin-inline: auto }
.signed-out { visibility: hidden }
.sign-in-again { width: 26rem; border: 0; background: none; box-shadow: none }
.sign-in-again[open] { display: grid; gap: 1rem }
.sign-in-again > .row { order: -1 }
.sign-in-again::backdrop { background: var(--background) }
