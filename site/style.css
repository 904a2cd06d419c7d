@import "stet/look";

@palette { color: #5b3fc4; gray: warm }

/* Many pupils read English as a second language, often on a tablet, so text and targets are large. */
:root { --radius: 0.75rem; --font-size: 1rem; --spacing: 4.5px }

.doorway { padding-block: 3rem }
.doorway .brand { display: flex; align-items: center; gap: 0.5rem; font-weight: 700; text-decoration: none }
.me { display: flex; align-items: center; gap: 0.5rem; color: inherit; text-decoration: none }
.short-form { max-width: 28rem }

.tiles { display: grid; grid-template-columns: repeat(auto-fill, minmax(min(100%, 17rem), 1fr)); gap: 1rem; margin: 0; padding: 0; list-style: none }
.tiles:empty { display: none }

.signed-out { visibility: hidden }
.sign-in-again { width: 26rem; border: 0; background: none; box-shadow: none }
.sign-in-again[open] { display: grid; gap: 1rem }
.sign-in-again > .row { order: -1 }
.sign-in-again::backdrop { background: var(--background) }
