/* Scores and mix-ups. */
.parts { display: grid; grid-template-columns: repeat(auto-fit, minmax(min(100%, 24rem), 1fr)); gap: 1rem; align-items: start }
.part { border-top: 5px solid var(--role-fill) }
.part > h3 { margin-top: 0.5rem }
.part > header { justify-content: space-between }
.part-heading { display: flex; align-items: center; gap: 0.5rem; color: var(--role) }
.total strong { font-size: 2.2rem }

.meter { display: block; width: 100%; height: 0.7rem; overflow: hidden; border-radius: 1rem; background: var(--muted) }
.meter > span { display: block; height: 100%; border-radius: inherit; background: var(--role-fill, var(--primary)) }
.recent { display: inline-flex; gap: 0.2rem }
.recent svg { width: 1.5em; height: 1.5em; padding: 0.2em; border: 1px solid var(--input); border-radius: 50%; color: var(--muted-foreground); stroke-width: 3 }
.recent .landed { border-color: transparent; color: #1d1726; background: var(--role-fill) }
.recent .set-aside { border-style: dashed }
.set-aside-reasons { margin: 0; padding-inline-start: 1.25rem; color: var(--muted-foreground) }

.partners { display: flex; flex-wrap: wrap; gap: 0.4rem; margin: 0; padding: 0; list-style: none }
.partners li { padding: 0.2rem 0.7rem; border-radius: 1rem; background: var(--role-soft) }

.mix-ups { display: grid; grid-template-columns: repeat(auto-fill, minmax(min(100%, 28rem), 1fr)); gap: 1rem; margin: 0; padding: 0; list-style: none }
.mix-ups li { display: flex; flex-wrap: wrap; gap: 0.5rem 1rem; align-items: center }
.mix-ups li > div:last-child { flex: 1 1 9rem }
.mix-ups li.card { padding: 0.75rem }
.mix-ups .muted { font-size: 0.9rem }
.mix-ups p { margin: 0 }
.taken-for { display: grid; grid-template-columns: 1fr auto 1fr; gap: 0.4rem; flex: 0 1 19rem }
.mix-ups .taken-for > .muted { display: grid; align-self: center; justify-items: center; font-size: 0.75rem }
.taken-for .muted svg { width: 1.3rem; height: 1.3rem }

.tiles.latest { grid-template-columns: repeat(auto-fill, minmax(min(100%, 21rem), 1fr)) }

.check-turns { display: grid; grid-template-columns: repeat(auto-fill, minmax(min(100%, 18rem), 1fr)); gap: 1rem 2rem; margin: 0; padding: 0; list-style: none }
.check-turns p { margin: 0 0 0.3rem }

.flagged { height: 100% }
.flagged ul { display: grid; gap: 0.3rem; margin: 0; padding: 0; list-style: none }
.flagged li { display: flex; align-items: center; justify-content: space-between; gap: 0.5rem }
.flagged li > button { flex: none }
.flagged ul:empty { display: none }
.flagged a { font-weight: 600 }

.scores td { text-align: start }
.scores th:not(:first-child) { width: 41% }
.scores th, .scores th button { flex-direction: row; justify-content: start; text-align: start }
.score { display: flex; flex-wrap: wrap; align-items: center; gap: 0.3rem 0.7rem }
.score .meter { width: 6rem }
.score .number { min-width: 4.2rem }
.score .recent { font-size: 0.8rem }
.message-grid.message-scores { grid-template-columns: repeat(auto-fill, minmax(min(45%, 14rem), 1fr)) }
