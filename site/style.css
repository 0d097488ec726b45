@import "stet/look";

/* The colors are those of the sky at sunset, with lantern gold for the moon and for gifts. */
@palette { color: #5b3f9e; gray: warm }

:root {
  --font-heading: "Iowan Old Style", "Palatino Linotype", Palatino, Georgia, "Liberation Serif", serif;
  --font-size: 15px;
  --radius: 10px;
  --gold: #f3c969;
  --night: #231a4d;
  --dusk: linear-gradient(150deg, #1b1542 0%, #3a2670 45%, #7a3a73 80%, #b65a4e 100%);
}

h1, h2, td.wrap { overflow-wrap: anywhere }
h1 { font-size: 1.9rem }
h2 { font-family: var(--font-heading); font-size: 1.35rem }
.brand { font-family: var(--font-heading); font-size: 1.2rem; min-width: 0 }
.brand span, .own-name { overflow: hidden; text-overflow: ellipsis; white-space: nowrap }
.own-name { max-width: 20vw }
.fields { display: grid; grid-template-columns: repeat(auto-fit, minmax(10rem, 1fr)); gap: 1rem; align-items: start }
.office { --gap: 1.5rem }
.office > header { display: flex; flex-wrap: wrap; align-items: center; gap: .75rem }
.office > header > :first-child { flex: 1 1 16rem; margin: 0 }
.back { display: flex; align-items: center; gap: .2rem; width: fit-content; margin-block-end: -1rem; text-decoration: none }
.list small { white-space: normal }
.note { display: block; max-width: 28rem; color: var(--muted-foreground); white-space: pre-line; overflow-wrap: anywhere }
.settings { max-width: 46rem }

/* The moon, and an evening's banner */
.moon { width: 2.5rem; height: 2.5rem; flex: none }
.moon circle { fill: var(--night); stroke: #ffffff26; stroke-width: .4 }
.moon path { fill: var(--gold) }
.banner { display: flex; align-items: center; justify-content: space-between; gap: 2rem; padding: 2rem 2.5rem; border-radius: 1.1rem; background: var(--dusk); color: #fff }
.banner > .stack { min-width: 0 }
.banner h1 { font-size: 2.4rem; line-height: 1.15 }
.banner .eyebrow { color: var(--gold); font-size: .8rem; font-weight: 600; letter-spacing: .09em; text-transform: uppercase }
.banner .menu { color: #fff; font-size: 1.15rem; overflow-wrap: anywhere }
.banner > .moon { width: 8.5rem; height: 8.5rem; filter: drop-shadow(0 0 1.5rem #f3c96955) }
.banner .button.primary { background: var(--gold); border-color: var(--gold); color: var(--night) }
.facts { display: flex; flex-wrap: wrap; gap: .4rem 1.5rem; margin: 0; padding: 0; list-style: none; color: #ece6ff }
.facts li { display: flex; gap: .45rem; margin: 0 }
.facts svg { flex: none; margin-top: .2em; color: var(--gold) }

/* The calendar */
.evenings { display: grid; grid-template-columns: repeat(auto-fill, minmax(min(13rem, 45%), 1fr)); gap: .75rem; margin-block: 1rem 0; padding: 0; list-style: none }
.evenings li { display: grid; margin: 0 }
.evening { display: grid; grid-template: auto 1fr auto / auto 1fr; gap: .6rem .75rem; align-items: center; padding: 1rem; color: inherit; text-decoration: none }
.evening:hover { border-color: var(--ring) }
.evening small { display: block; color: var(--muted-foreground) }
.evening .dish { grid-column: 1 / -1; align-self: start; color: var(--muted-foreground); overflow-wrap: anywhere }
.evening .badge { grid-column: 1 / -1; justify-self: start }
.evening.ordered { border-color: var(--success-mark) }

/* A main card with tips beside it */
.beside { display: grid; grid-template-columns: minmax(0, 3fr) minmax(0, 2fr); gap: 2rem; align-items: start }
.beside .card { max-width: none; padding: 1.5rem }
.flow > .beside, .flow > .stats, .flow > .bags { margin-block-start: 1.75rem }
.beside > aside { --gap: 1.5rem }
.beside > aside > h2, .office > h2 { margin-block: .5rem -.9rem }
.tip a { white-space: nowrap }
.tip { display: flex; gap: .8rem }
.tip > svg { flex: none; width: 1.3rem; height: 1.3rem; color: var(--primary-text) }
.tip h3 { margin: 0 0 .2rem; font-size: 1rem }
.tip p { margin: 0; color: var(--muted-foreground); white-space: pre-line; overflow-wrap: anywhere }

/* Ordering */
/* The second row is kept for a message, so that one can come and go without moving the form's button. */
.stepper { display: grid; grid-template: auto minmax(1.25rem, auto) / 1fr auto auto auto; align-items: center; gap: 0 .25rem; margin-block-end: -.75rem }
.stepper > div { padding-inline-end: .75rem }
.stepper > span { display: contents }
.stepper > div small { display: block; max-width: 24rem; color: var(--muted-foreground) }
.stepper .field-error { grid-area: 2 / 1 / auto / -1; margin: 0; line-height: 1.25rem; text-align: end }
.stepper button { width: 2.5rem; height: 2.5rem; border-radius: 50% }
.stepper input { width: 3rem; min-width: 0; height: 2.5rem; padding: 0; font-size: 1.15rem; font-weight: 600; text-align: center }
.receipt { display: grid; gap: .4rem; margin: 0; padding: 1rem; border-radius: var(--radius); background: var(--muted) }
.receipt > div { display: flex; justify-content: space-between; gap: 1rem }
.receipt dt, .receipt dd { margin: 0; color: inherit; font-size: inherit; font-variant-numeric: tabular-nums }
.receipt > :last-child { padding-top: .5rem; border-top: 1px solid var(--border); font-weight: 700 }
.repeats { display: grid; gap: .7rem; max-height: 45dvh; padding: .2rem; overflow: auto }
dialog [role=combobox] { width: 100% }
.large { width: 100%; min-height: 2.9rem; font-size: 1.05rem }

/* In a tall dialog only the fields scroll, so the buttons and any refusal stay in view. */
.tall[open], .tall > form { display: flex; flex-direction: column; min-height: 0 }
.tall .scrolling { display: grid; gap: inherit; margin: -.25rem; padding: .25rem; overflow: auto }
.tall .repeats { max-height: none; overflow: visible }

/* Gifts */
.usage { display: grid; gap: .3rem; flex: none; width: 9rem; text-align: end }
.usage progress { width: 100% }
.gifts .badge { align-self: center }

/* Packing is done standing up, so its rows and boxes are large. */
.bags td { padding-block: .7rem; font-size: 1.05rem }
.bags input[type=checkbox] { width: 1.6rem; height: 1.6rem }

/* Signing in */
.sign-in button { width: 100% }
.welcome { display: grid; grid-template-columns: 1fr 1fr; align-items: center; min-height: 100dvh; padding: 0 }
.sky { display: grid; align-content: center; gap: 1.25rem; height: 100%; padding: 4rem; background: var(--dusk); color: #fff }
.sky .moon { width: 7rem; height: 7rem; rotate: 30deg }
.sky .moon circle { fill: none; stroke: none }
.sky h1 { margin: 0; font-size: 3rem; line-height: 1.1 }
.sky p { max-width: 28rem; margin: 0; font-size: 1.2rem }
.sky .facts { flex-direction: column; gap: .7rem }
.sign-in { width: 100%; max-width: 24rem; margin-inline: auto }
.signed-out { visibility: hidden }
.sign-in-again { width: 26rem; border: 0; background: none; box-shadow: none }
.sign-in-again[open] { display: grid; gap: 1rem }
.sign-in-again > .row { order: -1 }
.sign-in-again::backdrop { background: var(--background) }
fieldset[name=code] { display: contents }

@media (max-width: 52rem) {
  .beside { grid-template-columns: minmax(0, 1fr) }
  .welcome { grid-template-columns: 1fr; align-content: start; gap: 1.5rem; padding-bottom: 1.5rem }
  .welcome .sign-in { width: calc(100% - 2rem) }
  .sky { gap: .75rem; padding: 1.5rem }
  .sky .moon { width: 3rem; height: 3rem }
  .sky h1 { font-size: 2rem }
  .sky p { font-size: 1rem }
}

@media (max-width: 40rem) {
  .beside .card { padding: 1rem }
  .stats.three { display: grid; grid-template-columns: repeat(3, 1fr); gap: .75rem }
  .stats.three dd { font-size: 1.35rem }
  .bags :is(th, td):not(:first-child) { padding-inline: .4rem }
  .bags th { font-size: .8rem }
  .bags td.wrap { min-width: 0 }
  .banner { position: relative; padding: 1.25rem }
  .banner h1 { font-size: 1.7rem }
  .banner hgroup > :not(.menu) { padding-inline-end: 3.5rem }
  .banner > .moon { position: absolute; inset: 1.25rem 1.25rem auto auto; width: 3rem; height: 3rem }
  .evening { padding: .75rem; gap: .5rem }
  .evening .moon { width: 2rem; height: 2rem }
}
