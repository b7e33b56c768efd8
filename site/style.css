@import "stet/look";

/* A lagoon, with sand for the grays. */
@palette { color: #0b7a85; gray: warm }

:root {
  --radius: 10px;
  --font-size: 15px;
  --font-heading: "Iowan Old Style", "Palatino Linotype", Palatino, Georgia, serif;
  --lagoon: light-dark(#e2f3f2, #14292b);
  --sand: light-dark(#fbf7ef, #171614);
  --coral: light-dark(#b4451f, #f6a07f);
}

body { background: var(--sand) }
h1 { font-size: 2rem }

/* The frame */
.brand { font: 600 1.35rem var(--font-heading); color: var(--primary-text) }
.shell > header { background: var(--lagoon) }
.shell.side nav a[aria-current] { background: color-mix(in oklab, var(--primary) 14%, transparent) }
.me { flex-wrap: nowrap }
.me a { color: inherit; overflow: hidden; text-overflow: ellipsis; white-space: nowrap; text-decoration: none }
.pair { display: grid; grid-template-columns: repeat(auto-fit, minmax(max(10rem, 40%), 1fr)); gap: 1rem }

/* Signing in */
.porch {
  min-height: 100dvh; padding: 1.5rem 1rem 9rem;
  display: grid; grid-template-columns: minmax(0, 24rem); place-content: center; gap: 1.5rem;
  background: url(./waves.svg) bottom right / max(100%, 46rem) auto no-repeat,
    url(./island.svg) bottom right / max(100%, 46rem) auto no-repeat, linear-gradient(var(--lagoon), var(--sand));
}
.porch > hgroup { text-align: center }
.porch .brand { display: flex; justify-content: center; align-items: center; gap: .6rem; font-size: 2.4rem }
.porch .brand svg { width: 1em; height: 1em }
.porch h1 { font-size: 1.4rem }
.sign-in { width: 100%; max-width: 24rem; margin-inline: auto }
.signed-out { visibility: hidden }
.sign-in-again { width: 26rem; border: 0; background: none; box-shadow: none }
.sign-in-again[open] { display: grid; gap: 1rem }
.sign-in-again > .row { order: -1 }
.sign-in-again::backdrop { background: var(--background) }

/* The first screen */
.greeting {
  --scene: 26rem;
  padding: 1.25rem 1.25rem 5rem; border-radius: calc(var(--radius) * 1.5);
  background: url(./waves.svg) bottom right / var(--scene) auto repeat-x,
    url(./island.svg) bottom right / var(--scene) auto no-repeat, var(--lagoon);
}
@media (width > 62rem) { .greeting { --scene: 40rem; padding: 1.5rem 20rem 4rem 1.75rem } }
.group { --gap: .6rem; padding-top: .75rem }
.summary, .list > li > .summary { display: flex; flex-flow: row wrap; align-items: center; gap: .25rem .9rem }
.list > li > .summary { flex: 1 1 18rem }
.list > li > .summary + :is(button, .button) { margin-inline-start: auto }
.summary > div { flex: 1 1 13rem; display: grid }
.summary a { color: inherit; font-weight: 600; font-size: 1.05rem; text-decoration: none; overflow-wrap: anywhere }
.summary a:hover { text-decoration: underline }
.summary small { color: var(--muted-foreground) }
.summary .chartered { color: var(--coral) }
.summary .absent { justify-self: start; margin: .25rem 0 0; padding: .15rem .6rem; font-size: .875em }
.summary .end { margin-inline-start: auto }

.list > li.shared-charter { flex-wrap: wrap }
.shared-charter > .aboard { flex: 1 0 100%; margin: 0; padding-inline-start: 1.25rem; border-inline-start: 2px dotted var(--ring) }
.shared-charter > .summary .buoy { --tone: var(--coral) }

/* Sailings */
.date-tile {
  flex: none; width: 5rem; padding: .5rem 0; display: grid; text-align: center;
  border-radius: var(--radius); background: var(--lagoon); color: var(--primary-text); font-size: .75rem;
}
.date-tile strong { font: 600 1.75rem/1.15 var(--font-heading) }
.sailing { display: flex; flex-wrap: wrap; align-items: start; gap: 1rem 1.25rem }
.sailing > :is(div, ul), .sailing-facts > * { margin-block: 0 }
.charter h2 a { color: inherit }
.charter .date-tile { color: var(--coral); background: color-mix(in oklab, var(--coral) 12%, var(--card)) }
.sailing.closed .date-tile { background: var(--muted); color: var(--muted-foreground) }
.sailing-facts { flex: 1 1 11rem; display: grid; gap: .3rem }
.manifest { flex: 1 0 100%; border-top: 1px solid var(--border) }
.manifest li:last-child { padding-bottom: 0 }
.cargoes { display: flex; flex-wrap: wrap; gap: .25rem 1rem; color: var(--muted-foreground); font-size: .85rem }
.cargo { display: inline-flex; align-items: center; gap: .3rem }

/* Weddings */
.tiles { display: grid; grid-template-columns: repeat(auto-fill, minmax(min(19rem, 100%), 1fr)); gap: 1rem }
.tile { display: flex; align-items: center; gap: 1rem; color: inherit; text-decoration: none }
.tile h2 { margin: 0; font: 600 1.4rem var(--font-heading) }
.tile p { margin: 0 }
.tile:hover { border-color: var(--primary) }
.titled { display: flex; align-items: center; gap: .6rem; font-weight: 500 }
.titled svg { flex: none; color: var(--primary-text) }
.stats.card > div { border: 0; padding-top: 0 }
.stats dd { font-size: clamp(1.25rem, 5vw, 2rem) }
.list > li { align-items: center }
.list small { white-space: normal }
.list a:not(:hover) { text-decoration: none }
.list.card { padding-block: .25rem }

/* A change */
.back { display: inline-flex; align-items: center; gap: .3rem; text-decoration: none; font-size: .9rem }
.notes { white-space: pre-line; max-width: 44rem; overflow-wrap: anywhere }
.person { display: flex; padding-block: .2rem; align-items: center; gap: .6rem }
.amount { font: 600 1.75rem/1.2 var(--font-heading); font-variant-numeric: lining-nums }
.sum { max-width: none; display: flex; justify-content: space-between; align-items: baseline; gap: 1rem }
.sum strong { font-size: 1.2rem; white-space: nowrap }
.answer-box {
  display: flex; flex-wrap: wrap; align-items: center; gap: 1rem;
  padding: 1rem 1.25rem; border-radius: var(--radius); background: var(--lagoon);
}
.answer-box p, .ask > :is(div, p) { margin: 0 }
.answer-box button:not(.primary) { background: var(--card) }
.answer-box > :first-child { flex: 1 1 16rem }
.history { display: grid; gap: .5rem; margin: 0; padding: 0; list-style: none }
.history li { display: flex; flex-wrap: wrap; align-items: baseline; margin: 0 }
.history small { width: 12rem }
.history li > div { flex: 1 1 16rem; overflow-wrap: anywhere }
.history dl { display: grid; grid-template-columns: 5.5rem 1fr; gap: .1rem .75rem; margin: .2rem 0; font-size: .9rem }
.history dt { margin: 0; color: var(--muted-foreground); font-weight: 400 }
.history dd { margin: 0; white-space: pre-wrap }

/* A voyage's stops run down the page, or across it where there's room. */
.card:has(> .voyage) { container-type: inline-size }
.voyage { display: grid; gap: 1rem; margin: 0; padding: 0; list-style: none }
.voyage li { --tone: var(--primary-text); position: relative; display: flex; gap: .75rem; margin: 0 }
.voyage li > div { display: grid }
.voyage li:not(:last-child)::after { content: ""; position: absolute; inset: 2.75rem auto -.75rem 1.2rem; border-left: 2px dotted var(--ring) }
.voyage .missed { --tone: var(--destructive) }
.voyage .chartered { --tone: var(--coral) }
.buoy {
  flex: none; display: grid; place-items: center; width: 2.5rem; height: 2.5rem; border-radius: 50%;
  color: var(--tone, var(--primary-text)); background: color-mix(in oklab, currentColor 12%, var(--card));
}
.buoy svg { width: 1.25rem; height: 1.25rem }
@container (width > 32rem) {
  .voyage { grid-auto-flow: column; grid-auto-columns: 1fr }
  .voyage li { flex-direction: column }
  .voyage li:not(:last-child)::after { inset: 1.2rem -.25rem auto 3.25rem; border-left: 0; border-top: 2px dotted var(--ring) }
}

/* The form for a change */
.change-form { max-width: none; display: grid; align-items: start }
@media (width > 62rem) {
  .change-form { grid-template-columns: minmax(0, 3fr) minmax(0, 2fr) }
  .preview { position: sticky; top: 1rem }
}

.load { display: grid; gap: .6rem }
.load small { display: block }
.portion > * { margin-block: 0; overflow-wrap: anywhere }
.portion small { font-weight: 400 }

@media print {
  body { background: none }
  .screen-only { display: none }
}
