@import "stet/look";

@palette { color: #1d4f91; gray: cool }

:root { --radius: 8px; --navy: #0f2645 }

/* Signing in */
.lobby { padding-top: 10vh }
.gate { display: grid; place-items: center; min-height: 100dvh; padding: 1rem; background: linear-gradient(to bottom, var(--navy), #1d4f91 70%, #5b8cc7) }
.sign-in { width: 100%; max-width: 26rem; margin-inline: auto; padding: 2rem }
.sign-in .brand { color: var(--primary-text) }
.sign-in h1 { font-size: 1.375rem }
.signed-out { visibility: hidden }
.sign-in-again { width: 28rem; border: 0; background: none; box-shadow: none }
.sign-in-again[open] { display: grid; gap: 1rem }
.sign-in-again > .row { order: -1 }
.sign-in-again::backdrop { background: var(--background) }

/* The frame */
.masthead { --background: var(--navy); --muted-foreground: #b9c8de; border-color: transparent; background: var(--background) }
.masthead :is(nav a, button):hover { background: #ffffff14 }
@media (min-width: 48rem) { .masthead nav [aria-current] { background: #ffffff24 } }
.alert { max-width: none }
main > section { border-top: 0; padding-top: 0 }
.list small { white-space: normal }
.brand { display: flex; align-items: center; gap: 0.5rem; color: inherit; font-weight: 650; text-decoration: none }
.account-link { color: inherit; text-decoration: none }
.with-aside { display: grid; gap: 2rem; align-items: start; grid-template-columns: minmax(0, 1fr) }
@media (min-width: 60rem) { .with-aside { grid-template-columns: minmax(0, 1fr) 22rem } }
.reading-width { max-width: 46rem }
.back-link { display: inline-flex; align-items: center; gap: 0.35rem; justify-self: start; color: var(--muted-foreground); text-decoration: none }
.back-link:hover { color: var(--primary-text) }

/* Forms */
.apart { margin-inline-end: auto }
.short-form { max-width: 28rem }
.ticks { --gap: 0.6rem }
.field-pairs { display: grid; grid-template-columns: repeat(auto-fit, minmax(11rem, 1fr)); gap: 1rem }
.inline-form { display: flex; flex-wrap: wrap; align-items: start; gap: 0.5rem }
.inline-form > div { flex: 1 1 10rem; min-width: 0 }
aside .inline-form > div { flex-basis: 100% }
.inline-form > .form-error { flex-basis: 100% }
dialog.roomy { width: 42rem; max-width: calc(100vw - 2rem) }
dialog.roomy textarea { min-height: 11rem }

/* A fact sheet is set like a page from a letter, for the team and for bidders alike. */
.paper { display: grid; gap: 1rem; align-content: start; padding: clamp(1.25rem, 4vw, 2.5rem); border: 1px solid var(--border); border-top: 3px solid var(--primary); border-radius: var(--radius); background: var(--card); overflow-wrap: anywhere }
.paper h1, .paper .body { font-family: "Iowan Old Style", Charter, Georgia, serif }
.paper .body { max-width: 40rem; font-size: 1.125rem; line-height: 1.65; white-space: pre-wrap }
.paper > footer { padding-top: 1rem; border-top: 1px solid var(--border); color: var(--muted-foreground); font-size: 0.875rem }
.eyebrow { color: var(--muted-foreground); font-size: 0.75rem; font-weight: 600; letter-spacing: 0.06em; text-transform: uppercase }

/* Each stage has one color, wherever it's drawn. */
[class*="stage-"] { --stage: var(--muted-foreground) }
.stage-uneven { --stage: light-dark(#d97706, #fbbf24) }
.stage-waiting { --stage: var(--primary-text) }
.stage-ready { --stage: light-dark(#15803d, #4ade80) }

.verdict { display: flex; flex-wrap: wrap; align-items: center; gap: 1rem 1.25rem; padding: 1.25rem 1.5rem; border: 1px solid color-mix(in srgb, var(--stage) 30%, transparent); border-radius: var(--radius); background: color-mix(in srgb, var(--stage) 9%, var(--card)) }
.verdict > svg { width: 1.75rem; height: 1.75rem; color: var(--stage) }
.verdict > hgroup { flex: 1 1 15rem }
.verdict .hold-up { color: var(--foreground); font-weight: 550 }
.verdict > dl { display: block; margin: 0 }
.verdict dt { color: var(--muted-foreground); font-size: 0.8125rem }
.verdict dd { margin: 0; font-size: 1.375rem; font-weight: 650; font-variant-numeric: tabular-nums }

.shortfalls > li { flex-wrap: wrap }
.shortfalls > li > div { flex: 1 1 12rem }
.owed { --gap: 0.35rem; flex: 0 1 auto; color: var(--muted-foreground) }

.mention { --gap: 0.5rem; overflow-wrap: anywhere }
.mention blockquote p { white-space: pre-wrap }

/* Who has each sheet */
.sheet-title { display: flex; flex-wrap: wrap; align-items: baseline; gap: 0.15rem 0.6rem; min-width: 12rem }
.mark.has { display: flex; align-items: center; gap: 0.3rem }
.mark.has svg { color: light-dark(#15803d, #4ade80) }
.withdrawn .mark.has, .withdrawn .mark.has svg { color: var(--muted-foreground) }
.unopened, .dot { display: inline-block; width: 0.45rem; height: 0.45rem; border-radius: 50%; background: var(--primary-text) }
.legend { --gap: 1.25rem; font-size: 0.8125rem }
.mark-key { display: inline-flex; align-items: center; gap: 0.35rem }

/* A bidder's room */
.room { --gap: 1.5rem; width: 100%; max-width: 50rem; margin-inline: auto }
.room-plane { --gap: 0.75rem }
.room-plane > .row > svg { width: 2.5rem; height: 2.5rem; padding: 0.55rem; border-radius: 50%; background: color-mix(in srgb, var(--primary) 12%, transparent); color: var(--primary-text) }
.room-plane hgroup { flex: 1 1 14rem }
.room-plane .title { font-weight: 550 }
.room-questions { --gap: 0.5rem; padding-top: 1rem; border-top: 1px solid var(--border) }
.question-text { white-space: pre-wrap; overflow-wrap: anywhere }
.room-questions li { flex-wrap: wrap }
.room-questions li > div { flex: 1 1 14rem }
.reply { font-weight: 550 }

/* Questions, for the team */
.question p { margin: 0 }
.question h1 { font-size: 1.375rem }
.question .question-text { max-width: 40rem; font-size: 1.125rem }
.question-gist { display: -webkit-box; -webkit-box-orient: vertical; -webkit-line-clamp: 2; overflow: hidden; overflow-wrap: anywhere }

/* The whole sale */
.stats { gap: 1rem }
.stats > div { padding: 0.9rem 1.25rem; border: 1px solid var(--border); border-radius: calc(var(--radius) + 4px); background: var(--card) }
.two-lines { display: grid; justify-items: start }
.two-lines a { font-weight: 600 }
.two-lines small { color: var(--muted-foreground) }
.days-even { display: flex; align-items: center; gap: 0.6rem; font-variant-numeric: tabular-nums }
.track { width: 7rem; height: 0.4rem; overflow: hidden; border-radius: 1rem; background: var(--border) }
.track > div { height: 100%; background: var(--stage) }
.remedies { display: grid; grid-template-columns: repeat(auto-fill, minmax(min(26rem, 100%), 1fr)); gap: 1rem }
.remedies .card { --gap: 0.5rem; align-content: start }

.first-steps { display: grid; grid-template-columns: repeat(auto-fit, minmax(13rem, 1fr)); gap: 1rem; padding: 0; list-style: none; counter-reset: step }
.first-steps li { display: grid; align-content: start; gap: 0.4rem; margin: 0; padding: 1.25rem; border: 1px dashed var(--border); border-radius: var(--radius) }
.first-steps li::before { content: counter(step); counter-increment: step; color: var(--primary-text); font-size: 1.75rem; font-weight: 650 }
.first-steps p { color: var(--muted-foreground) }
.room-plane li { align-items: center }
