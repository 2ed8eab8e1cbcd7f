@import "stet/look";

/* A pub's colors: bottle green, brass, oak and slate. */
@palette { color: #1c6b48; gray: warm }

:root {
  --font-heading: "Iowan Old Style", "Palatino Linotype", Palatino, Georgia, serif;
  --font-size: 0.9375rem;
  --bottle: #123526;
  --brass: #e9bd5a;
  --oak: #6e4526;
  --slate: #1d2724;
  --chalk: #f4f1e6;
  --faded-chalk: #b1bab2;
  --red-chalk: #ff9d8f;
  --paper: light-dark(#f8f4ea, #141715);
}

html, body { background: var(--paper) }
h1 { font-size: 1.9rem }
h2 { font-family: var(--font-heading); font-size: 1.35rem }
h1, h2 { overflow-wrap: anywhere }

.shell > header { --background: var(--bottle); --muted-foreground: #c3d0c6; background: var(--bottle); border-bottom: 3px solid var(--brass) }
.brand { font-family: var(--font-heading); font-size: 1.2rem }
.brand .dartboard { width: 1.9rem; height: 1.9rem }
.shell nav [aria-current] { background: #ffffff1c }
.your-game { color: var(--brass); font-weight: 600 }
.me { margin-inline-start: auto; color: inherit; text-decoration: none }
.list > li { align-items: center; column-gap: 0.75rem }
.columns { align-items: start }
button.with-name { max-width: 100%; white-space: normal; overflow-wrap: anywhere }

.chalkboard {
  color: var(--chalk);
  background: radial-gradient(ellipse at 30% 10%, #ffffff12, transparent 60%), var(--slate);
  border: 0.5rem solid var(--oak);
  border-radius: 0.6rem;
  box-shadow: inset 0 0 1.5rem #0007, 0 2px 8px #0003;
  font-variant-numeric: tabular-nums;
}

.doorstep { max-width: 28rem }
.pub-sign { display: grid; gap: 0.5rem; justify-items: center; text-align: center }
.pub-sign .dartboard { width: 8rem; height: 8rem }
.pub-sign strong { font: 700 2.2rem/1.1 var(--font-heading) }
.doorstep h1 { font-size: 1.4rem }

.sign-in { width: 100%; max-width: 24rem; margin-inline: auto }
.signed-out { visibility: hidden }
.sign-in-again { width: 26rem; border: 0; background: none; box-shadow: none }
.sign-in-again[open] { display: grid; gap: 1rem }
.sign-in-again > .row { order: -1 }
.sign-in-again::backdrop { background: var(--background) }
fieldset[name=code] { display: contents }
