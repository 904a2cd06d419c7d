@import "stet/look";
@import "./play.css";
@import "./results.css";

@palette { color: #5b3fc4; gray: warm }

/* Many pupils read English as a second language, often on a tablet, so text and targets are large. */
:root { --radius: 0.75rem; --font-size: 1rem; --spacing: 4.5px }

/* Signing is amber and watching is blue on every screen, and each has its own icon too. */
.signing { --role: light-dark(#a34a00, #ffb35c); --role-soft: light-dark(#fff0d9, #3a2711); --role-fill: #f29d2e }
.watching { --role: light-dark(#0b5fa5, #7cc4ff); --role-soft: light-dark(#e0f0ff, #12293d); --role-fill: #3b97e3 }

.welcome { display: grid; grid-template-columns: repeat(auto-fit, minmax(min(100%, 21rem), 1fr)); gap: 2rem 4rem; align-items: center; align-content: center; max-width: 62rem; min-height: 100dvh; margin-inline: auto; padding: 1.5rem }
.welcome h1 { font-size: clamp(2rem, 5vw, 3.2rem); line-height: 1.1 }
.how { display: grid; gap: 0.9rem; margin: 0; padding: 0; list-style: none; font-size: 1.1rem }
.how li { display: flex; align-items: center; gap: 0.9rem }
.how svg { flex: none; box-sizing: content-box; width: 1.6rem; height: 1.6rem; padding: 0.7rem; border-radius: 50%; color: var(--role, var(--primary-text)); background: var(--role-soft, var(--muted)) }
.refusal { max-width: 40rem; margin: 3rem auto; padding-inline: 1rem }

.doorway { padding-block: 3rem }
:is(.doorway, .welcome) .brand { display: flex; align-items: center; gap: 0.5rem; font-weight: 700; text-decoration: none }
.me { display: flex; align-items: center; gap: 0.5rem; color: inherit; text-decoration: none }
.beside { display: grid; gap: 2rem; align-items: start }
@media (min-width: 56rem) { .beside { grid-template-columns: minmax(0, 1fr) 22rem } }
.short-form { max-width: 28rem }

.tiles { display: grid; grid-template-columns: repeat(auto-fill, minmax(min(100%, 17rem), 1fr)); gap: 1rem; margin: 0; padding: 0; list-style: none }
.tiles:empty { display: none }
.tile { display: grid; gap: 0.5rem; align-content: start; height: 100%; color: inherit; text-decoration: none }
.tile > * { margin: 0 }
.tile > svg { box-sizing: content-box; width: 1.6rem; height: 1.6rem; padding: 0.7rem; border-radius: 50%; color: var(--primary-text); background: var(--muted) }
a.tile:hover { border-color: var(--primary) }

.joining { justify-items: start; align-items: start }
.class-code { font: 700 clamp(1.8rem, 4vw, 2.6rem) / 1.2 ui-monospace, monospace; letter-spacing: 0.06em; color: var(--primary-text); white-space: nowrap }

.signed-out { visibility: hidden }
.sign-in-again { width: 26rem; border: 0; background: none; box-shadow: none }
.sign-in-again[open] { display: grid; gap: 1rem }
.sign-in-again > .row { order: -1 }
.sign-in-again::backdrop { background: var(--background) }

.alert > button { flex: none; align-self: center }
.set-form { max-width: none }
.set-form textarea { width: 100%; min-height: 0; resize: none }
.message-grid { display: grid; grid-template-columns: repeat(auto-fill, minmax(min(100%, 14rem), 1fr)); gap: 1rem; margin: 0; padding: 0; list-style: none }
.message-grid > .card { --gap: 0.5rem; padding: 0.75rem }
.add-message { width: 100%; height: 100%; min-height: 6rem; border: 2px dashed var(--input); background: none; box-shadow: none }

/* A message is on light paper in dark mode too, since its stickers have dark outlines. */
.message { display: grid; align-content: start; overflow: hidden; border-radius: calc(var(--radius) * 0.8); background: #f3f0ea; color: #2b2435; text-align: center; container-type: inline-size }
.message .words { padding: 0.45em 0.6em; font-size: clamp(0.7rem, 7.5cqi, 1.5rem); font-weight: 600; line-height: 1.25; white-space: normal; overflow-wrap: anywhere }
.message.only-words { align-content: center }
/* It's at least as tall as a picture. An aspect-ratio would widen it beside a taller card, and cut long words off. */
.message.only-words .words { display: grid; align-content: center; min-height: 75cqi; font-size: clamp(0.65rem, 9.5cqi, 2.2rem) }
svg.stage { display: block; width: 100%; height: auto; background: #f4f9fd }
.stage .floor { fill: #e4dccb; pointer-events: none }
.set-preview { display: grid; grid-template-columns: 1fr 1fr; gap: 0.4rem }

.picture-button { position: relative; display: block; width: 100%; padding: 0; overflow: hidden; border-radius: calc(var(--radius) * 0.8) }
.picture-button .badge { position: absolute; inset: 0.4rem 0.4rem auto auto; background: var(--card) }
.picture-editor { width: min(58rem, 100vw - 1rem); max-width: none }
.picture-editor[open] { display: grid; grid-template-columns: minmax(0, 1fr); gap: 1rem }
.picture-editor > * { margin: 0 }
.workbench { display: grid; grid-template-columns: minmax(0, 1fr); gap: 1rem; align-items: start }
@media (min-width: 48rem) { .workbench { grid-template-columns: minmax(0, 1fr) 18rem } }
.workbench .stack { --gap: 0.5rem }
.workbench .stage { border-radius: var(--radius); touch-action: none; user-select: none }
.workbench image { cursor: grab; outline: none }
.workbench image:focus-visible { outline: 2px dotted #2b2435 }
.workbench image.selected { outline: 2px dashed #5b3fc4 }
.things { display: grid; grid-template-columns: repeat(auto-fill, minmax(3.2rem, 1fr)); gap: 0.35rem }
@media (max-width: 48rem) { .things { grid-auto-columns: 3.2rem; grid-auto-flow: column; grid-template: auto auto / none; overflow-x: auto } }
.things button { height: auto; padding: 0.4rem; background: #f4f9fd }
.things img { width: 100% }
.sticker-tools { display: grid; grid-template-columns: repeat(7, 1fr); min-height: 3.5rem }
.sticker-tools button { flex-direction: column; gap: 0.15rem; height: auto; padding: 0.3rem 0; font-size: 0.75rem }

.class-panel { --gap: 2rem }
.class-panel .stack { --gap: 1rem }
.register { display: grid; grid-template-columns: 1fr 1fr; gap: 0.6rem; overflow-wrap: anywhere }
.register legend { float: left; grid-column: 1 / -1; font-weight: 600 }
.groups { display: grid; grid-template-columns: repeat(auto-fill, minmax(min(100%, 20rem), 1fr)); gap: 0.75rem; margin: 0; padding: 0; list-style: none }
.groups > li { display: grid; gap: 0.6rem; align-content: start; padding: 0.9rem }
.groups > li > .link { justify-self: start }
.groups > .pair { display: flex; flex-wrap: wrap }
.pair button { flex: 1 1 40%; justify-content: start; min-width: 0; height: auto; padding: 0.5rem }
.pair button[aria-pressed=true] { outline: 3px solid var(--primary) }
.ring { flex-basis: 100%; margin: 0; padding-inline-start: 1.5rem; overflow-wrap: anywhere }
.name { overflow: hidden; font-weight: 600; text-overflow: ellipsis; white-space: nowrap }
.turn-line { display: flex; align-items: center; gap: 0.4rem; min-width: 0; margin: 0 }
.turn-line > :is(svg, .badge) { flex: none }
.turn-line > .badge { margin-inline-start: auto }
.board:not(.past) .turn-line { font-size: 1.15rem }
