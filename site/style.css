@import "stet/look";

/* The green of an exit sign. */
@palette { color: #0b7a45; gray: neutral }

/* Critical doors are violet, since red is for limiting ones. */
:root {
  --critical: light-dark(#6d28d9, #c4b5fd);
  --critical-soft: light-dark(#e9e0fd, #372862);
}

.badge.critical { background: var(--critical-soft); color: var(--critical) }

.exit-sign {
  display: inline-grid;
  place-items: center;
  padding: 0.3em 0.45em;
  border-radius: 0.3em;
  background: var(--primary);
  color: var(--primary-foreground);
}

.exit-sign svg { width: 1.1em; height: 1.1em; color: inherit }
.account { display: flex; align-items: center; gap: 0.5rem; color: inherit; text-decoration: none }
.hint { display: block; margin-top: 0.3rem }
.flow > .alert { max-width: none }
.short-form { max-width: 30rem }

/* The top of a worksheet */
.sheet-header hgroup { overflow-wrap: anywhere }
.sheet-header .badge { margin-inline-end: 0.25rem; vertical-align: baseline }

@media print {
  .shell > header > .row, .sheet-header > .row, .toolbar, .drawing button, .screen-only {
    display: none;
  }
}

/* Signing in */
.welcome { max-width: 24rem; margin: 8vh auto 1.75rem; text-align: center; text-wrap: balance }
.welcome .exit-sign { margin-bottom: 0.75rem; font-size: 2rem }
.sign-in { width: 100%; max-width: 24rem; margin-inline: auto }
.signed-out { visibility: hidden }
.sign-in-again { width: 26rem; border: 0; background: none; box-shadow: none }
.sign-in-again[open] { display: grid; gap: 1rem }
.sign-in-again > .row { order: -1 }
.sign-in-again::backdrop { background: var(--background) }
fieldset[name=code] { display: contents }
