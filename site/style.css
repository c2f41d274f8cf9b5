@import "stet/look";

/* A calm teal on warm grays, like tape on cardboard. Orange is kept for the slowest table. */
@palette { color: #0f6b72; gray: warm }

:root {
  --radius: 0.625rem;
  --slow: light-dark(#e2701f, #f08c42);
  --slow-text: light-dark(#a4480a, #f7a96e);
}

.form-width { max-width: 32rem }

.welcome {
  display: flex;
  flex-wrap: wrap;
  gap: 2rem 4rem;
  align-items: center;
  align-content: center;
  max-width: 60rem;
  min-height: 90dvh;
  margin-inline: auto;
  padding: 1.5rem;
}
.welcome > :first-child { flex: 1 1 20rem }
.welcome h1 { font-size: clamp(2rem, 5vw, 3rem); line-height: 1.1 }
.welcome .muted { font-size: 1.125rem }
.wordmark { display: flex; gap: 0.5rem; align-items: center; color: var(--primary-text); font-size: 1.25rem; font-weight: 650 }

.sign-in { width: 100%; max-width: 24rem; margin-inline: auto }
.signed-out { visibility: hidden }
.sign-in-again { width: 26rem; border: 0; background: none; box-shadow: none }
.sign-in-again[open] { display: grid; gap: 1rem }
.sign-in-again > .row { order: -1 }
.sign-in-again::backdrop { background: var(--background) }
fieldset[name=code] { display: contents }

.fields { display: grid; grid-template-columns: repeat(auto-fit, minmax(min(16rem, 100%), 1fr)); gap: 1rem }
.fields.short { grid-template-columns: repeat(auto-fill, minmax(min(max(9rem, 22%), 45%), 1fr)) }

/* A line of advice at the top of a day's screen. */
.flow > .best-move { display: flex; gap: 0.5rem; max-width: none; padding: 0.75rem 1rem; border-radius: var(--radius); background: var(--muted); overflow-wrap: anywhere }
.best-move > svg { flex: none; margin-top: 0.125rem; color: var(--primary-text) }

/* The cards of advice and of volunteers. Each begins by saying what kind it is. */
.cards { display: grid; grid-template-columns: repeat(auto-fit, minmax(min(17rem, 100%), 1fr)); gap: 0.75rem }
.cards > .card { display: flex; flex-direction: column; gap: 0.5rem; align-items: start; padding: 1rem; border-radius: var(--radius); overflow-wrap: anywhere }
.cards > .card > p:not(.kind) { font-size: 0.875rem }
.kind { display: flex; gap: 0.375rem; align-items: center; width: 100%; min-height: 1.5rem; color: var(--muted-foreground); font-size: 0.8125rem }
.kind .badge { margin-inline-start: auto }

/* For a box that spaces its parts by a gap, in place of the margins that prose has. */
.snug :is(p, h2, h3, ol, ul) { max-width: none; margin: 0 }
.flow > .alert { max-width: none }
.apart { margin-inline-end: auto }
.apart:empty { display: none }

@media print {
  .shell > header { display: none }
}
