/* A pupil's turn. The options and the button fit a tablet together, with no scrolling. */
.play { display: grid; gap: 1rem; justify-items: center; width: 100%; max-width: 52rem; margin-inline: auto; text-align: center; outline: none }
.play > p { margin: 0; font-size: 1.25rem }
.play form { width: 100%; text-align: start }
button.big { min-width: 14rem; height: 3.25rem; font-size: 1.2rem }

.banner { display: flex; align-items: center; justify-content: center; gap: 0.9rem; width: 100%; padding: 0.8rem 1rem; border-radius: calc(var(--radius) * 1.5); color: var(--role, var(--primary-text)); background: var(--role-soft, var(--muted)); animation: arrive 0.4s }
a.banner { color: var(--primary-foreground); background: var(--primary); font-size: 1.3rem; font-weight: 600 }
.banner h1 { margin: 0; color: inherit; overflow-wrap: anywhere }
.banner svg { flex: none; width: 2.4rem; height: 2.4rem }
.banner.landed { --role: light-dark(#16693a, #7fe0a6); --role-soft: light-dark(#dcf6e5, #12301f) }

/* There's no sound to say that the screen has changed, so it moves. */
@keyframes arrive { from { scale: 0.9; opacity: 0 } }
@media (prefers-reduced-motion) { .banner { animation: none } }

.turn-count { font-size: 1.1rem }
.check-bar { flex-wrap: nowrap; width: 100%; text-align: start; overflow-wrap: anywhere }
.check-bar button { flex: none }

.secret { width: min(100%, 32rem, max(16rem, (100dvh - 24rem) * 4 / 3)); border: 4px solid var(--role-fill, #f29d2e); border-radius: var(--radius) }
.secret.cover { flex-direction: column; gap: 1rem; height: auto; aspect-ratio: 4 / 3; border-style: dashed; color: var(--role); background: var(--role-soft); font-size: 1.5rem; font-weight: 700 }
.secret.cover svg { width: 3.5rem; height: 3.5rem }

.options { display: grid; grid-template-columns: 1fr 1fr; gap: 0.75rem; width: min(100%, max(20rem, (100dvh - 24rem) * 4 / 3)) }
@media (min-width: 48rem) { .options.many { grid-template-columns: repeat(auto-fit, minmax(12rem, 1fr)); width: 100% } }
.options button { position: relative; display: grid; grid-template-columns: 100%; align-items: stretch; height: auto; padding: 0; border: 4px solid var(--border); border-radius: calc(var(--radius) + 2px) }
.options button:disabled { opacity: 0.7 }
.options button > svg { display: none }
.options button[aria-pressed=true] { border-color: var(--role-fill); box-shadow: 0 0 0 3px var(--role-fill) }
.options button[aria-pressed=true] > svg { display: block; position: absolute; inset: 0.4rem 0.4rem auto auto; width: 2.2rem; height: 2.2rem; padding: 0.35rem; border-radius: 50%; color: #fff; background: #0b5fa5 }

.outcome { display: grid; grid-template-columns: 1fr 1fr; gap: 0.4rem 1rem; width: 100% }
.outcome figure { display: grid; grid-row: span 2; grid-template-rows: subgrid; gap: 0.4rem; min-width: 0; margin: 0 }
.outcome figcaption { display: flex; align-items: center; justify-content: center; gap: 0.4rem; margin: 0; color: var(--role); font-size: inherit; font-weight: 600 }
.outcome .message { border: 3px solid var(--role-fill) }
.play .outcome { font-size: 1.2rem }

.idle { display: grid; gap: 1rem; justify-items: center; padding-block: 12vh }
.idle > * { margin: 0 }
.idle > svg { box-sizing: content-box; width: 4rem; height: 4rem; padding: 1.75rem; border-radius: 50%; color: var(--primary-text); background: var(--muted) }
.idle p { font-size: 1.25rem }
